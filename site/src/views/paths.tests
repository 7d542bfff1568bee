// Reads the map's SVG paths back, as the cells and lines that someone would see. It shares no code
// with drawing/.
import ../rules/grid { Cell, Grid }

const side = 20

pub type Point = (Int, Int)

// Splits a path into its commands, each with its numbers rounded to whole units.
fn commands(path: Str) -> List<(Char, List<Int>)> {
  var pieces = List<(Char, Text)>()
  for letter in path.chars {
    if letter is 'a'..='z' | 'A'..='Z' {
      pieces.push((letter, ""))
    } else {
      pieces[pieces.size - 1].1.push_char(letter)
    }
  }

  pieces.map(((letter, numbers)) => (letter, numbers.words().list().map(word => whole(word))))
}

fn whole(word: Str) -> Int {
  number = word.to_float() else panic("it isn't a number")
  number.round().to_int() else panic("it's too large")
}

// The points that the pen passes through, with a list for each time that it's put down.
pub fn strokes(path: Str) -> List<List<Point>> {
  var found = List<List<Point>>(), x = 0, y = 0
  for (letter, numbers) in commands(path) {
    (x, y) = match (letter, numbers) {
      ('M' | 'L', [to_x, to_y]) => (to_x, to_y)
      ('m' | 'l', [across, down]) => (x + across, y + down)
      ('h', [across]) => (x + across, y)
      ('v', [down]) => (x, y + down)
      ('V', [to_y]) => (x, to_y)
      ('z', []) => continue
      else => panic("it isn't a command")
    }

    if letter is 'M' | 'm' { found.push([]) }
    found[found.size - 1].push((x, y))
  }

  found
}

pub fn cell_under(grid: Grid, point: Point) -> Cell {
  (x, y) = point
  if not (0 <= x < grid.columns * side and 0 <= y < grid.rows * side) { panic("it's off the map") }
  y / side * grid.columns + x / side
}

pub fn middle_of(grid: Grid, cell: Cell) -> Point {
  (cell % grid.columns * side + side / 2, cell / grid.columns * side + side / 2)
}

fn halfway(one: Point, other: Point) -> Point { ((one.0 + other.0) / 2, (one.1 + other.1) / 2) }

// The cells that have a square round their middle.
pub fn squared_cells(grid: Grid, path: Str) -> List<Cell> {
  var cells = List<Cell>()
  for corners in strokes(path) {
    cell = cell_under(grid, corners[0])
    (x, y) = middle_of(grid, cell)
    half = x - corners[0].0
    square = [
      (x - half, y - half),
      (x + half, y - half),
      (x + half, y + half),
      (x - half, y + half),
    ]
    if half < side / 4 or corners != square { panic("it isn't a cell's square") }
    cells.push(cell)
  }

  cells.sorted()
}

pub fn hatched_cells(grid: Grid, path: Str) -> Set<Cell> {
  Set.of(strokes(path).map(line => cell_under(grid, halfway(line[0], line[1]))))
}

// The middles of the cells' sides that a path runs along.
pub fn traced_sides(path: Str) -> List<Point> {
  strokes(path).map(line => halfway(line[0], line[1])).sorted()
}

// The middles of the sides that `picks` chooses. It gets a cell and what's beside it.
pub fn sides_where(grid: Grid, picks: fn(Cell, Cell?) -> Bool) -> List<Point> {
  var sides = List<Point>()
  for cell in 0..grid.size() {
    (x, y) = middle_of(grid, cell)
    for (across, down) in [(1, 0), (-1, 0), (0, 1), (0, -1)] {
      beside = grid.cell_at(x / side + across, y / side + down)
      middle = (x + across * side / 2, y + down * side / 2)
      if picks(cell, beside) and not sides.has(middle) { sides.push(middle) }
    }
  }

  sides.sorted()
}

pub fn sides_round(grid: Grid, cells: [Cell]) -> List<Point> {
  sides_where(
    grid,
    (cell, beside) => cells.has(cell) and not (beside is some(other) and cells.has(other)),
  )
}

// The cell that each arrow starts in, and the one that it points at. Every second stroke is a barb.
pub fn arrows_in(grid: Grid, path: Str) -> List<(Cell, Cell)> {
  var arrows = List<(Cell, Cell)>()
  for arrow in strokes(path).chunks(2) {
    (tail, tip) = (arrow[0][0], arrow[0][1])
    (across, down) = ((tip.0 - tail.0).clamp(-1, 1), (tip.1 - tail.1).clamp(-1, 1))
    arrows.push(
      (cell_under(grid, tail), cell_under(grid, (tail.0 + across * side, tail.1 + down * side)))
    )
  }

  arrows.sorted()
}

// Whether a triangle, whose tip comes first, is just outside one cell and on its way to another.
pub fn pointing(grid: Grid, triangle: [Point], from: Cell, to: Cell) -> Bool {
  (start, end) = (middle_of(grid, from), middle_of(grid, to))
  (tip, base) = (triangle[0], halfway(triangle[1], triangle[2]))
  detour = distance(start, base) + distance(base, tip) + distance(tip, end) - distance(start, end)
  distance(start, base) < 12.0 and distance(base, tip) > 3.0 and detour < 1.0
}

fn distance(one: Point, other: Point) -> F64 {
  F64((one.0 - other.0).pow(2) + (one.1 - other.1).pow(2)).sqrt()
}
