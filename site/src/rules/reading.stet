// Reads a grid of heights that was copied from a spreadsheet, a CSV file or an Esri ASCII raster.
import csv
import unicode

import ./grid { Grid, Side, column_name, max_side }
import ./terrain { CellWidth, Height, Terrain }

pub table Unit | label: Str    | scale: F64 {
  meters       | "Meters"      | 100.0
  centimeters  | "Centimeters" | 1.0
}

// Only a raster says how wide its cells are.
pub data Reading { terrain: Terrain, cell_width: CellWidth? }

pub type Problem =
  | empty
  | stray_quote
  | doubtful_commas
  | doubtful_thousands(word: Text)
  | too_large(columns: Int, rows: Int)
  | ragged(row: Int, found: Int, expected: Int)
  | unlike_header(columns: Int, rows: Int)
  | bad_cell_width(F64)
  | missing(cell: Text)
  | not_a_number(cell: Text, word: Text)
  | out_of_range(cell: Text, word: Text)

pub fn Problem.message(self) -> Text {
  match self {
    :empty => "There are no heights here yet."
    :stray_quote => "There's a quotation mark here that isn't round a whole cell."
    :doubtful_commas =>
      "Some of these commas may be decimal. Put semicolons or tabs between the cells."
    :doubtful_thousands(word) =>
      "“{word}” may have a mark for thousands. Give whole centimeters without one, or use meters."
    :too_large(columns, rows) =>
      "This grid is {columns} × {rows} cells. The most is {max_side} × {max_side}."
    :ragged(row, found, expected) =>
      "Row {row} has {found.with_noun("height", "heights")}, but row 1 has {expected}."
    :unlike_header(columns, rows) =>
      "This grid is {columns} × {rows} cells, which isn't what its header says."
    :bad_cell_width(width) => "The header's cellsize is {width}, which isn't between 0.1 and 10000 m. Take that line out to give a width yourself."
    :missing(cell) => "Cell {cell} has no height. Every cell needs one."
    :not_a_number(cell, word) => "Cell {cell} has “{word}”, which isn't a number."
    :out_of_range(cell, word) => "Cell {cell} has {word}, which isn't between −500 and 9000 m."
  }
}

pub fn read(text: Str, unit: Unit) -> Reading {
  (header, lines) = split_header(text)
  words = split_cells(lines)
  grid = shape_of(words)
  if (header.get("ncols") else F64(grid.columns)) != F64(grid.columns)
      or (header.get("nrows") else F64(grid.rows)) != F64(grid.rows) {
    fail Problem.unlike_header(grid.columns, grid.rows)
  }

  if unit == :centimeters { refuse_thousands(words.flat_map(row => row)) }
  var ground = List<Height>()
  for row in words {
    for word in row {
      ground.push(read_height(word, unit, header.get("nodata_value"), grid.name_of(ground.size)))
    }
  }

  cell_width =
    header.get("cellsize").map(width => CellWidth.of(width) else fail Problem.bad_cell_width(width))
  Reading { terrain: Terrain(grid, ground), cell_width }
}

const header_names: List<Text> = [
  "ncols", "nrows", "xllcorner", "yllcorner", "xllcenter", "yllcenter", "cellsize", "nodata_value",
]

// Returns a raster's settings, and the lines from its first height to its last.
fn split_header(text: Str) -> (Map<Text, F64>, List<Text>) {
  var header = Map<Text, F64>(), lines = List<Text>()
  for line in text.replace("\u{feff}", "").replace("\r\n", "\n").replace("\r", "\n").lines() {
    words = line.lower_ascii().words().list().map(word => Text(word))
    if words is [name, word] and header_names.has(name) and read_number(word) is some(number) {
      header[name] = number
    } else if words is ["nodata_value", _] {
      // A cell that has a mark such as nan is refused anyway, since it isn't a number.
      continue
    } else if not line.is_blank() or not lines.is_empty() {
      lines.push(line)
    }
  }

  while lines.last() is some(last) and last.is_blank() { _ = lines.pop() }
  (header, lines)
}

// A Dutch spreadsheet writes 1,5 for one and a half. So a comma only separates cells when nothing
// else does, or when it has a space beside it. None stands for any run of spaces.
fn separator_of(lines: [Text]) -> csv.Separator? {
  if lines.any(line => line.has(';')) { return ';' }
  if lines.any(line => line.trim().has('\t')) { return '\t' }
  has_spaced_commas = lines.any(line => line.contains(", ") or line.contains(" ,"))
  if has_spaced_commas and could_have_decimal_commas(lines) { fail Problem.doubtful_commas }
  if has_spaced_commas or not lines.any(line => line.trim().has(' ')) { ',' } else { none }
}

// `1,5, 20` may be two heights or three, since a padded CSV file only has a space beside some
// commas.
fn could_have_decimal_commas(lines: [Text]) -> Bool {
  text = "{lines.join(" ;")} ".replace(" ,", ";").replace(", ", ";").replace(",-", ";-")
  text.has(',')
    and text.split(';').all(word => word.is_blank() or read_number(word.trim()) is not none)
}

fn split_cells(lines: [Text]) -> List<List<Text>> {
  separator = separator_of(lines)
  var rows = lines.map(line => split_line(line, separator))

  // A blank line is only spacing, except in a lone column, where it's an empty cell.
  if rows.any(row => row.size > 1) {
    rows.retain(row => row.size > 1 or row.any(word => word != ""))
  }

  // Some programs end every line with a separator.
  if rows.all(row => row.size > 1 and row.last() == "") {
    for edit row in rows { _ = row.pop() }
  }

  rows
}

fn split_line(line: Str, separator: csv.Separator?) -> List<Text> {
  between = separator else return line.words().list().map(word => Text(word))
  strict = csv.repair(line, between, csv.Leniency { trim_around_quotes: true })
  rows = csv.rows(strict, between) catch _ { fail Problem.stray_quote }
  cells = rows.first() else return [""]
  cells.map(word => Text(unicode.trim(word)))
}

fn shape_of(words: [List<Text>]) -> Grid {
  first = words.first() else fail Problem.empty
  for index, row in words {
    if row.size != first.size { fail Problem.ragged(index + 1, row.size, first.size) }
  }

  (some(columns), some(rows)) =
    (Side.of(first.size), Side.of(words.size)) else fail Problem.too_large(first.size, words.size)
  Grid { columns, rows }
}

// A dike of 1.150 cm isn't about 1 cm high, unless other heights show that the mark is decimal.
fn refuse_thousands(words: [Text]) {
  for mark in [".", ","] {
    marked = words.filter(word => word.contains(mark))
    if marked.first() is some(word) and marked.all(other => could_be_thousands(other, mark)) {
      fail Problem.doubtful_thousands(word)
    }
  }
}

// No polder lies at 1000 m, so 120.500 has three decimals.
fn could_be_thousands(word: Str, mark: Str) -> Bool {
  (whole, some(rest)) = word.cut_text(mark) else return false
  rest.size == 3 and 1000.0 <= (read_number("{whole}{rest}") else return false).abs() < 100_000.0
}

fn read_number(word: Str) -> F64? { word.replace("−", "-").replace(",", ".").to_float() }

// Rasters mark a hole with this number, and it often outlives the header that says so.
const usual_no_data = -9999.0

fn read_height(word: Str, unit: Unit, no_data: F64?, cell: Str) -> Height {
  if word.is_empty() { fail Problem.missing(cell) }
  number = read_number(word) else fail Problem.not_a_number(cell, word.first_bytes(20))
  if number == no_data or number == usual_no_data { fail Problem.missing(cell) }
  to_height(number, unit) else fail Problem.out_of_range(cell, word.first_bytes(20))
}

// Rounds to the nearest centimeter. The first rounding removes the error of binary fractions, which
// would otherwise put 1.005 m just under the half.
fn to_height(number: F64, unit: Unit) -> Height? {
  centimeters = (number * unit.scale * 1e6).round() / 1e6
  Height.of(try centimeters.round().to_int())
}

// Reads one height in meters, as it's typed into a field.
pub fn read_meters(text: Str) -> Height? { to_height(try read_number(unicode.trim(text)), :meters) }

pub fn read_cell_width(text: Str) -> CellWidth? {
  CellWidth.of(try read_number(unicode.trim(text)))
}
