// Reads a pasted list of culverts, which has a pair of cell names on each line.
import ./culverts { Culverts }
import ./grid { Cell, Grid, column_name }
import ./pasted_text

// `culverts` has those that were there and the list's. `pair_count` includes any that were skipped.
pub data Listed { culverts: Culverts, pair_count: Int = 0 }

// Lines count from 1, blank ones and headings too.
pub data BadLine { number: Int, reason: Text }

pub fn read(text: Str, grid: Grid, existing: Culverts) -> Listed {
  var listed = Listed { culverts: existing }
  for index, line in pasted_text.clean(text).lines() {
    (number, columns) = (index + 1, columns_of(line))
    if columns.all(word => word.is_empty()) or is_heading(columns) { continue }
    if columns.size < 2 or columns[..2].has("") {
      fail BadLine { number, reason: "It has to begin with two cell names, such as A1 C1." }
    }

    (a, b) = (read_cell(columns[0], grid, number), read_cell(columns[1], grid, number))
    listed.culverts.add(grid, a, b) catch refusal {
      fail BadLine { number, reason: refusal.message(grid.name_of(a), grid.name_of(b)) }
    }

    listed.pair_count += 1
  }

  listed
}

// An empty column is kept, or a row with no second end would get one from a later column.
fn columns_of(line: Str) -> List<Text> {
  var columns = List<Text>()
  for field in line.replace("\u{a0}", " ").replace("\t", ",").replace(";", ",").split(',') {
    if field.is_blank() { columns.push("") }
    for word in field.words() { columns.push(word) }
  }

  columns
}

fn is_heading(columns: [Text]) -> Bool {
  columns is [one, other, ..] and one.lower_ascii() == "from" and other.lower_ascii() == "to"
}

const capitals = ascii_set_where(letter => letter is 'A'..='Z')

fn read_cell(word: Str, grid: Grid, line_number: Int) -> Cell {
  name = word.upper_ascii()
  split = name.bytes.skip(0, capitals)
  (letters, digits) = (name[..split], name[split..])
  if letters.is_empty() or digits.is_empty() or not digits.bytes.all(byte => byte.is_digit()) {
    fail BadLine { number: line_number, reason: "“{word.first_bytes(20)}” isn't a cell's name." }
  }

  cell_named(grid, letters, digits) else fail BadLine {
    number: line_number,
    reason: "{name.first_bytes(20)} is outside the grid, which ends at {grid.name_of(grid.size() - 1)}.",
  }
}

fn cell_named(grid: Grid, letters: Str, digits: Str) -> Cell? {
  column = try List.filled_by(grid.columns, column_name).find(letters)
  grid.cell_at(column, (try digits.to_int()) - 1)
}
