import ./sketches { Sketch }

test "each usual way of writing a grid gives the same heights" {
  text = each(
    "-1.5 0.25\n2 -0.07",
    "  -1,5   0,25 \r\n\r\n  2 −0,07\r\n",
    "-1,5\t0,25\n2\t-0,07\n\t\n",
    "\u{feff}-1,5;0,25;\n+2;-0,07;",
    "-1.5,0.25\r2,-0.07",
    `"-1,5","0,25"` + "\r\n" + `2,"-0,07"`,
    `"-1.5"; "0.25"` + "\n" + `"2"; "-0.07"`,
    "-1.5, 2.5e-1\n2, -0.0699",
  )

  terrain = read(text, :meters).terrain
  expect terrain.grid == Grid { columns: 2, rows: 2 } and terrain.ground == [-150, 25, 200, -7]
}

test "heights are rounded to centimeters" {
  expect read("1.005 -1.005 1.004", :meters).terrain.ground == [101, -101, 100]
  expect read("-150 2.5", :centimeters).terrain.ground == [-150, 3]
}

const header =
  "NCOLS 3\nnrows 2\nxllcorner 120000\nyllcorner 480000\ncellsize 0.5\nNODATA_value -99\n"

test "a raster's header gives the cell width, and has to match" {
  reading = read("{header}1 2 3\n4 5 6", :meters)
  expect reading.cell_width == 0.5 and reading.terrain.grid == Grid { columns: 3, rows: 2 }
  expect read("{header}1 2 3", :meters) fails Problem.miscounted(6, 3)
  expect read("{header}1 2 3\n4 5 -99.0", :meters) fails Problem.missing("C2")
}

const six_heights = "-1.0 -0.5\n-1.2 -0.9\n-0.8 -0.7"

test "a raster's lines needn't be its rows, and dx and dy can give its cell width" {
  width = each("cellsize 5", "dx 5\ndy 5")
  heights =
    each(Text(six_heights), six_heights.replace("\n", " "), "-1.0 -0.5 -1.2\n-0.9 -0.8 -0.7")
  reading = read("ncols 3\nnrows 2\n{width}\n{heights}", :meters)
  expect reading.cell_width == 5.0 and reading.terrain.grid == Grid { columns: 3, rows: 2 }
  expect reading.terrain.ground == [-100, -50, -120, -90, -80, -70]
}

test "a raster's cells must be square" {
  widths = each("dx 5\ndy 4", "dx 5", "dy 5", "cellsize 5\ndx 5", "dx 5\ndy 5\ncellsize 4")
  expect complaint("ncols 3\nnrows 2\n{widths}\n{six_heights}").starts_with("Cells must be square.")
}

test "a raster's problems are told in its header's terms, wherever its lines break" {
  expect complaint("{header}-1.0 -0.5\n-1.2 -0.9\n-0.8")
    == "The header calls for 6 heights, but this has 5."
  expect complaint("ncols 3\nnrows 2\ndx 0.05\ndy 0.05\n{six_heights}")
    == "The header's dx and dy are 0.05, which isn't between 0.1 and 10000 m. Take those lines out to give a width yourself."
  expect read("{header}1 2\n3 -99\n5 6", :meters) fails Problem.missing("A2")
  expect read("{header}1;2\n3;4;;6", :meters) fails Problem.missing("B2")
  expect read("ncols 65\nnrows 2\n{"1 ".repeat(130)}", :meters) fails Problem.too_large(65, 2)
  expect complaint("ncols {each("0", "-3", "2.5", "1e300")}\nnrows 2\n{six_heights}")
    == "The header's ncols and nrows have to be whole numbers from 1 to 64."
}

test "the largest raster is read from one line, or from a line for each height" {
  heights = "1{each(" ", "\n")}".repeat(4096)
  expect read("ncols 64\nnrows 64\n{heights}", :meters).terrain.grid
    == Grid { columns: 64, rows: 64 }
}

test "with no header, each line is a row" {
  expect read(six_heights, :meters).terrain.grid == Grid { columns: 2, rows: 3 }
}

type Break = none_here | line | ended_line | blank_line

// A way of laying a raster out. `breaks` says what follows each height.
data Layout { breaks: [Break; 50], is_dutch: Bool, has_dx: Bool, has_cellsize: Bool }

fn Layout.write(self, grid: Grid, heights: [Height], separator: Str) -> Text {
  var text = "ncols {grid.columns}\nnrows {grid.rows}\n"
  if @has_dx { text.add("DX 2.5\ndy 2.50\n") }
  if @has_cellsize { text.add("cellsize 2.5\n") }
  for at, height in heights {
    // Decimal commas are only known for that once something else separates two heights.
    number = (F64(height) / 100.0).to_fixed(2)
    is_dutch = @is_dutch and not separator.has(',') and heights.size > 1
    text.add(if is_dutch { number.replace(".", ",") } else { number })
    text.add(match if is_dutch and at == 0 { Break.none_here } else { @breaks[at] } {
      :none_here => Text(separator)
      :line => "\n"
      :ended_line => "{separator}\r\n"
      :blank_line => "\n\n"
    })
  }

  text
}

test "however a raster is laid out, its heights fill its header's rows, or both counts are given" (
  sketch: Sketch,
  layout: Layout,
) {
  (terrain, separator) = (sketch.terrain(), each(" ", "\t", ";", ",", ", "))
  (grid, ground) = (terrain.grid, terrain.ground)
  reading = read(layout.write(grid, ground, separator), :meters)
  expect reading.terrain.grid.columns == grid.columns and reading.terrain.ground == ground
  expect reading.cell_width == if layout.has_dx or layout.has_cellsize { some(2.5) } else { none }

  for wrong in [ground[1..].map(height => height), ground + [Height(0)]] {
    message = complaint(layout.write(grid, wrong, separator))
    expect message.contains("calls for {ground.size} height")
      and message.ends_with(" {wrong.size}.")
  }
}

test "a raster that marks its holes with nan is read, unless it has one" {
  with_nan = header.replace("-99", "nan")
  expect read("{with_nan}1 2 3\n4 5 6", :meters).terrain.size() == 6
  expect read("{with_nan}1 2 3\n4 5 nan", :meters) fails Problem.not_a_number("C2", "nan")
}

test "a header's mark for holes changes nothing in a raster that has none" (sketch: Sketch) {
  terrain = sketch.terrain()
  lines =
    terrain.ground.chunks(terrain.grid.columns).map(row => row.map(height => "{height}").join(" "))
  mark = each("-32768", "3.4028234663852885981e+38", "nan", "-NaN", "-inf", "-1.#INF", "*")
  expect read("NODATA_value {mark}\n{lines.join("\n")}", :centimeters).terrain.ground
    == terrain.ground
}

test "a raster is read with the cell width that it gives, or not at all" (digits: u16) {
  width = F64(digits) * each(-1.0, 0.000_001, 0.001, 1.0, 1000.0)
  lines = each("cellsize {width}", "dx {width}\ndy {width}")
  reading = read("{lines}\n1 2", :meters) catch _ {
    expect not (0.1 <= width <= 10_000.0)
    return
  }

  expect reading.cell_width is some(found) and found == width
}

test "a problem names its place" {
  expect read(" \n", :meters) fails Problem.empty
  expect read("1 2\n3", :meters) fails Problem.ragged(2, 1, 2)
  expect read("1\t\t2", :meters) fails Problem.missing("B1")
  expect read("1\t2\n\t\n3\t4", :meters) fails Problem.missing("A2")
  expect read("1 -9999", :centimeters) fails Problem.missing("B1")
  expect read("1 2\n3 dijk", :meters) fails Problem.not_a_number("B2", "dijk")
  expect read("1 3.4e38", :meters) fails Problem.out_of_range("B1", "3.4e38")
  expect read_meters(each("nan", "inf", "", "-500.01")) is none
}

test "an empty cell in a lone column isn't skipped" {
  expect read("-1.2\r\n\r\n-0.4\r\n-1.3\r\n", :meters) fails Problem.missing("A2")
  expect read("\r\n-1.2\r\n-0.4\r\n\r\n", :meters).terrain.ground == [-120, -40]
}

test "the largest grid is read, and a larger one isn't" {
  row = "1 ".repeat(64) + "\n"
  expect read(row.repeat(64), :meters).terrain.size() == 4096
  expect read(row.repeat(65), :meters) fails Problem.too_large(64, 65)
}

test "a grid that's written out reads back" (sketch: Sketch) {
  terrain = sketch.terrain()
  separator = each(" ", "\t", ";", ",", ", ")
  lines = terrain.ground.chunks(terrain.grid.columns)
    .map(row => row.map(height => "{height}").join(separator))
  expect read(lines.join("\n"), :centimeters).terrain.ground == terrain.ground
}

// An empty cell at the very start or end can look like a stray line or separator.
test "an empty cell is named, whatever the grid's shape" {
  (grid, separator) = (Grid { columns: each(1, 2, 3), rows: each(1, 2, 3) }, each("\t", ";", ","))
  for hole in 1..grid.size() - 1 {
    cells = List.filled_by(grid.size(), cell => if cell == hole { "" } else { "{cell}" })
    lines = cells.chunks(grid.columns).map(row => row.join(separator))
    for ending in ["\n", "\r\n", "\r"] {
      expect read(lines.join(ending), :meters) fails Problem.missing(grid.name_of(hole))
    }
  }
}

// A way of writing heights, as a spreadsheet or a person might.
data Style { unit: Unit, is_dutch: Bool, trims_zeros: Bool, groups_digits: Bool, quotes: Bool }

fn Style.write(self, height: Int) -> Text {
  english = match @unit {
    :meters if @trims_zeros => "{F64(height) / 100.0}"
    :meters => (F64(height) / 100.0).to_fixed(2)
    :centimeters if @groups_digits => height.with_commas()
    :centimeters => "{height}"
  }

  if @is_dutch {
    english.replace(",", "_").replace(".", ",").replace("_", ".")
  } else {
    english
  }
}

// README.md says how a lone column is read, so these grids have at least two.
test "however heights are written, they're read as they were meant or refused" (
  style: Style,
  rows: [[i16; 3]; 2],
) {
  (separator, columns) = (each(" ", "\t", ";", "; ", ", ", " , "), each(2, 3))
  heights = rows.map(row => row[..columns].map(height => Int(height)))
  quote = if style.quotes and separator != " " { `"` } else { "" }
  lines =
    heights.map(row => row.map(height => "{quote}{style.write(height)}{quote}").join(separator))
  ending = each("", separator.trim())
  terrain = read(lines.map(line => "{line}{ending}\n").join(""), style.unit).terrain catch _ {
    expect (style.is_dutch and separator.has(',') and not style.quotes)
      or (style.unit == :centimeters
        and lines.join("").replace(separator, "").bytes.any(c => c is '.' | ','))
    return
  }

  expect terrain.grid.columns == columns
  expect terrain.ground.map(height => Int(height)) == heights.flat_map(row => row)
}

test "any text is either read or explained" (text: Text) {
  _ = read(text, :meters) catch problem { expect not problem.message().is_empty() }
}

fn complaint(text: Str) -> Text {
  _ = read(text, :meters) catch problem { return problem.message() }
  ""
}

test complaint {
  "ncols 3\n1 2"  => "This grid is 2 × 1 cells, which isn't what its header says."
  "1 ".repeat(65) => "This grid is 65 × 1 cells. The most is 64 × 64."
  "1;;2"          => "Cell B1 has no height. Every cell needs one."
  `1,"2`          => "There's a quotation mark here that isn't round a whole cell."
  "1 dijk"        => "Cell B1 has “dijk”, which isn't a number."
  "1 9000.01"     => "Cell B1 has 9000.01, which isn't between −500 and 9000 m."
}

test "decimal commas aren't taken for the commas between cells" {
  expect complaint(each("-1,20, -0,40\n-1,60, -0,30", "-1,2, 0,-0,4,", "1,5 ,2,5"))
    == "Some of these commas may be decimal. Put semicolons or tabs between the cells."
}

test "commas between cells may have a space beside only some of them" {
  expect read("-120, -40,-130", :centimeters).terrain.ground == [-120, -40, -130]
  expect read("120,130,140, 40", :centimeters).terrain.ground == [120, 130, 140, 40]
  expect read("1, 2,\n4, 5,", :centimeters).terrain.ground == [1, 2, 4, 5]
  expect read("1.2,1.3, 0.4", :meters).terrain.ground == [120, 130, 40]
}

test "a mark for thousands isn't taken for a decimal one" {
  word = each("1.150", "1,150", "−1.150", "32.200")
  expect read("950\t{word}\n-120\t40", :centimeters) fails Problem.doubtful_thousands(word)
}

test "three decimals are read where they can't be thousands" {
  expect read("1.150 2", :meters).terrain.ground == [115, 200]
  expect read("1.150 {each("0.150", "12.5", "120.500", "1.5000")}", :centimeters).terrain.ground[0]
    == 1
}
