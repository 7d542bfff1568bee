// SVG paths for sets of cells. Each layer of the map is one path, however large the grid is.
import ../rules/grid { Cell, Grid }

// The side of a cell in the map's own units.
pub const side = 20

pub fn corner(grid: Grid, cell: Cell) -> (Int, Int) {
  (grid.column_of(cell) * side, grid.row_of(cell) * side)
}

pub fn center(grid: Grid, cell: Cell) -> (Int, Int) {
  (x, y) = corner(grid, cell)
  (x + side / 2, y + side / 2)
}

pub fn squares(grid: Grid, cells: [Cell], inset: Int = 0) -> Text {
  width = side - 2 * inset
  var path = ""
  for cell in cells {
    (x, y) = corner(grid, cell)
    path.add("M{x + inset} {y + inset}h{width}v{width}h-{width}z")
  }

  path
}

// Diagonal strokes, which join up from one cell to the next.
pub fn hatching(grid: Grid, cells: [Cell]) -> Text {
  half = side / 2
  var path = ""
  for cell in cells {
    (x, y) = corner(grid, cell)
    path.add("M{x} {y + half}l{half} -{half}m{half} 0l-{side} {side}m{half} 0l{half} -{half}")
  }

  path
}

// The sides of cells that `divides` picks. It's given the two cells there, and none past an edge.
pub fn borders(grid: Grid, divides: fn(Cell?, Cell?) -> Bool) -> Text {
  var path = ""
  for row in 0..=grid.rows {
    for column in 0..=grid.columns {
      here = grid.cell_at(column, row)
      if divides(here, grid.cell_at(column, row - 1)) {
        path.add("M{column * side} {row * side}h{side}")
      }

      if divides(here, grid.cell_at(column - 1, row)) {
        path.add("M{column * side} {row * side}v{side}")
      }
    }
  }

  path
}

pub fn outline(grid: Grid, cells: [Cell]) -> Text {
  var is_inside = List.filled(grid.size(), false)
  for cell in cells { is_inside[cell] = true }
  borders(
    grid,
    (a, b) => (a is some(one) and is_inside[one]) != (b is some(other) and is_inside[other]),
  )
}

pub fn line_through(grid: Grid, cells: [Cell]) -> Text {
  "M" + cells.map(cell => center(grid, cell)).map(((x, y)) => "{x} {y}").join("L")
}

// A round cap makes each of these a dot.
pub fn dots(grid: Grid, cells: [Cell]) -> Text {
  cells.map(cell => center(grid, cell)).map(((x, y)) => "M{x} {y}h0").join("")
}

// A triangle that starts at the edge of one cell, and points at a distant one. It's `size` units
// long, if there's room.
pub fn arrowhead(grid: Grid, from: Cell, to: Cell, size: Int) -> Text {
  ((x, y), (to_x, to_y)) = (center(grid, from), center(grid, to))
  (across, down) = (F64(to_x - x), F64(to_y - y))
  distance = (across * across + down * down).sqrt()
  base = F64(side / 2)
  length = min(F64(size), distance - base)
  corners = [(base + length, 0.0), (base, length / 2.0), (base, -length / 2.0)].map(
    ((along, aside)) => {
      corner_x = F64(x) + (across * along - down * aside) / distance
      corner_y = F64(y) + (down * along + across * aside) / distance
      "{corner_x.to_fixed(1)} {corner_y.to_fixed(1)}"
    }
  )

  "M{corners.join("L")}z"
}

// An arrow on the line between two neighbors' centers. Its tail and its tip are that many units
// along the line, out of `side`.
pub fn arrow(grid: Grid, from: Cell, to: Cell, tail: Int, tip: Int) -> Text {
  (x, y) = center(grid, from)
  across = grid.column_of(to) - grid.column_of(from)
  down = grid.row_of(to) - grid.row_of(from)

  // The barbs are worked out in tenths of a unit, and shortened on a diagonal to look the same.
  barb = min(tip - tail, 10) * (if across != 0 and down != 0 { 7 } else { 10 }) / 10
  (left_x, left_y) = ((3 * across + 2 * down) * barb, (3 * down - 2 * across) * barb)
  (right_x, right_y) = ((3 * across - 2 * down) * barb, (3 * down + 2 * across) * barb)
  point = "{x + across * tip} {y + down * tip}"
  "M{x + across * tail} {y + down * tail}L{point}l{tenths(-left_x)} {tenths(-left_y)}M{point}l{tenths(-right_x)} {tenths(-right_y)}"
}

fn tenths(count: Int) -> F64 { F64(count) / 10.0 }
