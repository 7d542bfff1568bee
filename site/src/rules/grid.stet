// The shape of a landscape: which cells it has, what they're called, and which of them touch.
import json { Json }

pub const max_side = 64

pub type Side = Int where 1 <= it <= max_side

// Cells are numbered from 0, a row at a time, starting in the north-west corner.
pub type Cell = Int

// With `joins_corners`, water can also pass between two cells that only share a corner.
pub data Grid { columns: Side, rows: Side, joins_corners: Bool = true }
pub Grid is Json

pub fn Grid.size(self) -> Int {
  claim 1 <= result <= max_side * max_side

  @columns * @rows
}

pub fn Grid.has(self, cell: Cell) -> Bool { 0 <= cell < @size() }
pub fn Grid.column_of(self, cell: Cell) -> Int { cell % @columns }
pub fn Grid.row_of(self, cell: Cell) -> Int { cell / @columns }

pub fn Grid.cell_at(self, column: Int, row: Int) -> Cell? {
  claim (result is not none) == (0 <= column < @columns and 0 <= row < @rows)
  claim if result is some(cell) {
    @has(cell) and @column_of(cell) == column and @row_of(cell) == row
  }

  if 0 <= column < @columns and 0 <= row < @rows { row * @columns + column } else { none }
}

pub fn Grid.is_on_edge(self, cell: Cell) -> Bool {
  not (0 < @column_of(cell) < @columns - 1 and 0 < @row_of(cell) < @rows - 1)
}

// Whether water can pass straight from one cell to the other, over the ground.
pub spec fn Grid.touches(self, a: Cell, b: Cell) -> Bool {
  opaque

  claim if result { @has(a) and @has(b) and a != b }

  across = (a % @columns - b % @columns).abs()
  down = (a / @columns - b / @columns).abs()
  0 <= a < @size()
    and 0 <= b < @size()
    and (across + down == 1 or (@joins_corners and across == 1 and down == 1))
}

// The cells that share a side come first, so that arrows run straight over level ground.
pub fn Grid.neighbors(self, cell: Cell) -> List<Cell> {
  require @has(cell)
  claim every other in result { @touches(cell, other) }
  claim every other in 0..@size() {
    if @touches(cell, other) { result.has(other) }
  }

  (column, row) = (@column_of(cell), @row_of(cell))
  var found = List<Cell>()
  for (across, down) in [(0, -1), (1, 0), (0, 1), (-1, 0), (1, -1), (1, 1), (-1, 1), (-1, -1)] {
    if not @joins_corners and across != 0 and down != 0 { continue }
    if @cell_at(column + across, row + down) is some(other) { found.push(other) }
  }

  found
}

// Columns are lettered as a spreadsheet's are, so a cell's name finds it in the sheet it came from.
pub fn column_name(column: Int) -> Text {
  letter = Char(u8(65 + column % 26))
  if column < 26 { "{letter}" } else { "{column_name(column / 26 - 1)}{letter}" }
}

pub fn Grid.name_of(self, cell: Cell) -> Text {
  "{column_name(@column_of(cell))}{@row_of(cell) + 1}"
}

pub proof fn touching_is_mutual(grid: Grid, a: Cell, b: Cell) {
  about grid.touches(a, b)
  claim grid.touches(a, b) == grid.touches(b, a)
}

// Going west and then north leads from any cell to the first one, so a grid is all in one piece.
pub spec fn Grid.toward_first(self, cell: Cell) -> Cell {
  opaque

  require 0 < cell < @size()
  claim 0 <= result < cell and @touches(cell, result)

  if cell % @columns > 0 { cell - 1 } else { cell - @columns }
}
