// Ways for tests to make terrains, and to get their results.
import random

import ./culverts { Culverts }
import ./flood { Flood }
import ./grid { Cell, Grid }
import ./plan { Plan }
import ./pond_changes { PondChange }
import ./study { Study }
import ./terrain { Height, Terrain }

pub fn terrain_of(
  columns: Int,
  ground: [Height],
  outlets: [Cell],
  joins_corners: Bool = true,
) -> Terrain {
  grid = Grid { columns, rows: ground.size / columns, joins_corners }
  Terrain { grid, ground, is_outlet: List.filled_by(ground.size, cell => outlets.has(cell)) }
}

// A terrain of one row, which can be worked out by hand.
pub fn strip(ground: [Height], outlets: [Cell]) -> Terrain {
  terrain_of(ground.size, ground, outlets)
}

// Pairs that would be refused are left out.
pub fn culverts_of(grid: Grid, pairs: [(Cell, Cell)]) -> Culverts {
  var made = Culverts()
  for (a, b) in pairs {
    made.add(grid, a, b) catch _ { continue }
  }

  made
}

pub fn with_culverts(terrain: Terrain, pairs: [(Cell, Cell)]) -> Terrain {
  Terrain { ..terrain, culverts: culverts_of(terrain.grid, pairs) }
}

pub type Few = Int where 1 <= it <= 7
pub type Rise = Int where -2 <= it <= 3

// A terrain to generate. It has only a few heights, so that it's full of ties.
pub data Sketch {
  columns: Few,
  rows: Few,
  rises: [Rise; 49],
  outlets: [u8; 3],
  culverts: List<(u8, u8)>,
  joins_corners: Bool,
}

pub fn Sketch.terrain(self) -> Terrain {
  size = @columns * @rows
  ground: List<Height> = List.filled_by(size, cell => Height(@rises[cell] * 10))
  bare = terrain_of(
    @columns,
    ground,
    @outlets.map(outlet => Int(outlet) % size),
    joins_corners: @joins_corners,
  )

  with_culverts(bare, @culverts.map(((a, b)) => (Int(a) % size, Int(b) % size)))
}

// Whether a terrain has a culvert between two cells, worked out without its own methods.
pub fn is_piped(terrain: Terrain, a: Cell, b: Cell) -> Bool {
  terrain.culverts.list.any(pipe => [(a, b), (b, a)].has((pipe.first, pipe.second)))
}

pub fn flooded(terrain: Terrain) -> Flood { Flood.of(terrain) else panic("it has no outlet") }

// A polder of pits and ridges, with earthworks on about a fifth of its cells. It's never square,
// and its cells are 20 m wide, so that a figure that's been swapped or left unconverted shows.
pub fn rough_plan(seed: Int) -> Plan {
  var dice = random.new(seed)
  (columns, rows) = [(7, 5), (5, 6), (8, 4)][dice.below(3)]
  size = columns * rows
  heights: [Height; 6] = [-130, -95, -40, 0, 25, 60]
  ground = List.filled_by(size, _ => heights[dice.below(6)])
  outlets = List.filled_by([1, 2, 3, 8][dice.below(4)], _ => Int(dice.below(size)))
  var plan =
    Plan("Rough", terrain_of(columns, ground, outlets, joins_corners: dice.below(3) == 0), 20.0)
  for _ in 0..size / 4 {
    plan.ground[dice.below(size)] = heights[dice.below(6)] + 15 * (dice.below(3) - 1)
  }

  plan
}

// The same polder with a few culverts, some of which are among its earthworks.
pub fn piped_plan(seed: Int) -> Plan {
  var dice = random.new(seed + 1), plan = rough_plan(seed)
  (grid, size) = (plan.baseline.grid, plan.ground.size)
  pairs = List.filled_by(9, _ => (Int(dice.below(size)), Int(dice.below(size))))
  plan.baseline.culverts = culverts_of(grid, pairs[..5])
  plan.culverts = culverts_of(grid, pairs[2..])
  plan
}

// The same polder with an eighth of the relief, so that it has ponds on both sides of any choice of
// puddles.
pub fn noisy_plan(seed: Int) -> Plan {
  var plan = if seed % 2 == 0 { rough_plan(seed) } else { piped_plan(seed) }
  for cell in plan.baseline.cells() {
    plan.baseline.ground[cell] /= 8
    plan.ground[cell] /= 8
  }

  plan
}

// A strip with that many ponds, each on one cell and 2 cm deeper than the one before.
pub fn furrows(pond_count: Int) -> Plan {
  ground = List.filled_by(2 * pond_count + 1, cell => Height(if cell % 2 == 0 { 0 } else { cell }))
  Plan("Furrows", strip(ground, [0]), 20.0)
}

pub fn studied(plan: Plan) -> Study { Study.of(plan) else panic("it has no outlet") }

pub fn describe_row(row: PondChange) -> Text {
  "{row.name} {row.fate.name}: {row.family.volume_before} to {row.family.volume_after}"
}
