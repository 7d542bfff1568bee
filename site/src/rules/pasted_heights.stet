// Reads a grid of heights that was copied from a spreadsheet, a CSV file or an Esri ASCII raster.
import csv
import unicode

import ./grid { Grid, Side, column_name, max_side }
import ./pasted_text
import ./terrain { CellWidth, Height, Terrain }

pub table Unit | label: Str    | scale: F64 {
  meters       | "Meters"      | 100.0
  centimeters  | "Centimeters" | 1.0
}

// Only a raster says how wide its cells are.
pub data Reading { terrain: Terrain, cell_width: CellWidth? }

pub type Problem =
  | empty
  | stray_quote
  | doubtful_commas
  | doubtful_thousands(word: Text)
  | too_large(columns: Int, rows: Int)
  | ragged(row: Int, found: Int, expected: Int)
  | unlike_header(columns: Int, rows: Int)
  | bad_header_size
  | miscounted(expected: Int, found: Int)
  | not_square
  | bad_cell_width(names: List<Text>, width: F64)
  | missing(cell: Text)
  | not_a_number(cell: Text, word: Text)
  | out_of_range(cell: Text, word: Text)

pub fn Problem.message(self) -> Text {
  match self {
    :empty => "There are no heights here yet."
    :stray_quote => "There's a quotation mark here that isn't round a whole cell."
    :doubtful_commas =>
      "Some of these commas may be decimal. Put semicolons or tabs between the cells."
    :doubtful_thousands(word) =>
      "“{word}” may have a mark for thousands. Give whole centimeters without one, or use meters."
    :too_large(columns, rows) =>
      "This grid is {columns} × {rows} cells. The most is {max_side} × {max_side}."
    :ragged(row, found, expected) =>
      "Row {row} has {found.with_noun("height", "heights")}, but row 1 has {expected}."
    :unlike_header(columns, rows) =>
      "This grid is {columns} × {rows} cells, which isn't what its header says."
    :bad_header_size =>
      "The header's ncols and nrows have to be whole numbers from 1 to {max_side}."
    :miscounted(expected, found) =>
      "The header calls for {expected.with_noun("height", "heights")}, but this has {found}."
    :not_square => "Cells must be square. The header needs both dx and dy, equal to each other and to any cellsize."
    :bad_cell_width(names, width) => {
      (verb, lines) = if names.size == 1 { ("is", "that line") } else { ("are", "those lines") }
      "The header's {names.join(" and ")} {verb} {width}, which isn't between 0.1 and 10000 m. Take {lines} out to give a width yourself."
    }
    :missing(cell) => "Cell {cell} has no height. Every cell needs one."
    :not_a_number(cell, word) => "Cell {cell} has “{word}”, which isn't a number."
    :out_of_range(cell, word) => "Cell {cell} has {word}, which isn't between −500 and 9000 m."
  }
}

pub fn read(text: Str, unit: Unit) -> Reading {
  (header, lines) = split_header(text)
  separator = separator_of(lines)
  cells = lines.map(line => split_line(line, separator))
  (grid, words) = match (header.get("ncols"), header.get("nrows")) {
    (some(columns), some(rows)) => fill_rows(cells, columns, rows)
    else => take_lines_as_rows(cells, header)
  }

  if unit == :centimeters { refuse_thousands(words) }
  var ground = List<Height>()
  for word in words {
    ground.push(read_height(word, unit, header.get("nodata_value"), grid.name_of(ground.size)))
  }

  Reading { terrain: Terrain(grid, ground), cell_width: cell_width_in(header) }
}

const header_names: List<Text> = [
  "ncols", "nrows", "xllcorner", "yllcorner", "xllcenter", "yllcenter", "cellsize", "dx", "dy",
  "nodata_value",
]

// Returns a raster's settings, and the lines from its first height to its last.
fn split_header(text: Str) -> (Map<Text, F64>, List<Text>) {
  var header = Map<Text, F64>(), lines = List<Text>()
  for line in pasted_text.clean(text).lines() {
    words = line.lower_ascii().words().list().map(word => Text(word))
    if words is [name, word] and header_names.has(name) and read_number(word) is some(number) {
      header[name] = number
    } else if words is ["nodata_value", _] {
      // A cell that has a mark such as nan is refused anyway, since it isn't a number.
      continue
    } else if not line.is_blank() or not lines.is_empty() {
      lines.push(line)
    }
  }

  while lines.last() is some(last) and last.is_blank() { _ = lines.pop() }
  (header, lines)
}

fn cell_width_in(header: Map<Text, F64>) -> CellWidth? {
  widths = header.filter((name, _) => name is "cellsize" | "dx" | "dy")
  width = try widths.values().first()
  if widths.has("dx") != widths.has("dy") or widths.any((_, other) => other != width) {
    fail Problem.not_square
  }

  CellWidth.of(width) else fail Problem.bad_cell_width(widths.keys(), width)
}

// A Dutch spreadsheet writes 1,5 for one and a half. So a comma only separates cells when nothing
// else does, or when it has a space beside it. None stands for any run of spaces.
fn separator_of(lines: [Text]) -> csv.Separator? {
  if lines.any(line => line.has(';')) { return ';' }
  if lines.any(line => line.trim().has('\t')) { return '\t' }
  has_spaced_commas = lines.any(line => line.contains(", ") or line.contains(" ,"))
  if has_spaced_commas and could_have_decimal_commas(lines) { fail Problem.doubtful_commas }
  if has_spaced_commas or not lines.any(line => line.trim().has(' ')) { ',' } else { none }
}

// `1,5, 20` may be two heights or three, since a padded CSV file only has a space beside some
// commas.
fn could_have_decimal_commas(lines: [Text]) -> Bool {
  text = "{lines.join(" ;")} ".replace(" ,", ";").replace(", ", ";").replace(",-", ";-")
  text.has(',')
    and text.split(';').all(word => word.is_blank() or read_number(word.trim()) is not none)
}

// The heights fill the header's rows in order, so a blank line, or a separator at the end of one,
// is only spacing.
fn fill_rows(lines: [List<Text>], columns: F64, rows: F64) -> (Grid, List<Text>) {
  grid = grid_of(whole_count(columns), whole_count(rows))
  words = lines.flat_map(line => line[..line.size - if line.last() == "" { 1 } else { 0 }])
  if words.size != grid.size() { fail Problem.miscounted(grid.size(), words.size) }
  (grid, words)
}

fn whole_count(number: F64) -> Int {
  if number < 1.0 or number != number.round() { fail Problem.bad_header_size }
  number.to_int() else fail Problem.bad_header_size
}

fn take_lines_as_rows(take rows: List<List<Text>>, header: Map<Text, F64>) -> (Grid, List<Text>) {
  // A blank line is only spacing, except in a lone column, where it's an empty cell.
  if rows.any(row => row.size > 1) {
    rows.retain(row => row.size > 1 or row.any(word => word != ""))
  }

  // Some programs end every line with a separator.
  if rows.all(row => row.size > 1 and row.last() == "") {
    for edit row in rows { _ = row.pop() }
  }

  grid = shape_of(rows)
  if (header.get("ncols") else F64(grid.columns)) != F64(grid.columns)
      or (header.get("nrows") else F64(grid.rows)) != F64(grid.rows) {
    fail Problem.unlike_header(grid.columns, grid.rows)
  }

  (grid, rows.flat_map(row => row))
}

fn split_line(line: Str, separator: csv.Separator?) -> List<Text> {
  between = separator else return line.words().list().map(word => Text(word))
  strict = csv.repair(line, between, csv.Leniency { trim_around_quotes: true })
  rows = csv.rows(strict, between) catch _ { fail Problem.stray_quote }
  cells = rows.first() else return [""]
  cells.map(word => Text(unicode.trim(word)))
}

fn shape_of(words: [List<Text>]) -> Grid {
  first = words.first() else fail Problem.empty
  for index, row in words {
    if row.size != first.size { fail Problem.ragged(index + 1, row.size, first.size) }
  }

  grid_of(first.size, words.size)
}

fn grid_of(across: Int, down: Int) -> Grid {
  (some(columns), some(rows)) =
    (Side.of(across), Side.of(down)) else fail Problem.too_large(across, down)
  Grid { columns, rows }
}

// A dike of 1.150 cm isn't about 1 cm high, unless other heights show that the mark is decimal.
fn refuse_thousands(words: [Text]) {
  for mark in [".", ","] {
    marked = words.filter(word => word.contains(mark))
    if marked.first() is some(word) and marked.all(other => could_be_thousands(other, mark)) {
      fail Problem.doubtful_thousands(word)
    }
  }
}

// No polder lies at 1000 m, so 120.500 has three decimals.
fn could_be_thousands(word: Str, mark: Str) -> Bool {
  (whole, some(rest)) = word.cut_text(mark) else return false
  rest.size == 3 and 1000.0 <= (read_number("{whole}{rest}") else return false).abs() < 100_000.0
}

fn read_number(word: Str) -> F64? { word.replace("−", "-").replace(",", ".").to_float() }

// Rasters mark a hole with this number, and it often outlives the header that says so.
const usual_no_data = -9999.0

fn read_height(word: Str, unit: Unit, no_data: F64?, cell: Str) -> Height {
  if word.is_empty() { fail Problem.missing(cell) }
  number = read_number(word) else fail Problem.not_a_number(cell, word.first_bytes(20))
  if number == no_data or number == usual_no_data { fail Problem.missing(cell) }
  to_height(number, unit) else fail Problem.out_of_range(cell, word.first_bytes(20))
}

// Rounds to the nearest centimeter. The first rounding removes the error of binary fractions, which
// would otherwise put 1.005 m just under the half.
fn to_height(number: F64, unit: Unit) -> Height? {
  centimeters = (number * unit.scale * 1e6).round() / 1e6
  Height.of(try centimeters.round().to_int())
}

// Reads one height in meters, as it's typed into a field.
pub fn read_meters(text: Str) -> Height? { to_height(try read_number(unicode.trim(text)), :meters) }

pub fn read_cell_width(text: Str) -> CellWidth? {
  CellWidth.of(try read_number(unicode.trim(text)))
}
