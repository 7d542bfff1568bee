import ./sketches { Sketch, is_piped, strip, terrain_of, with_culverts }

fn levels(terrain: Terrain) -> List<Int> { run(terrain).drains.map(drain => Int(drain.level)) }

test "each hollow fills to the highest ground between it and the outlet" {
  search = run(strip([0, 30, 10, 20, 50, -10, 60], [0]))
  expect search.drains.map(drain => drain.level) == [0, 30, 30, 30, 50, 50, 60]
  expect search.drains.map(drain => drain.gap) == [0, 1, 1, 1, 4, 4, 6]
}

test "a hollow between two outlets spills over its lower rim" {
  search = run(strip([0, 50, 10, 40, 20], [0, 4]))
  expect search.order == [0, 4, 3, 2, 1]
  expect search.drains[2] == Drain { level: 40, next: 3, outlet: 4, gap: 3 }
}

test "an outlet on top of the dike floods all that's lower" {
  expect levels(strip([90, 10, 95], [0])) == [90, 90, 95]
}

test "a diagonal dike holds only when corners are closed" {
  expect levels(terrain_of(2, [0, 50, 50, 10], [0])) == [0, 50, 50, 10]
  expect levels(terrain_of(2, [0, 50, 50, 10], [0], joins_corners: false)) == [0, 50, 50, 50]
}

test "a hollow with two equal gaps is filled from the first" {
  expect run(strip([0, 30, 10, 10, 30, 0], [0, 5])).order == [0, 5, 1, 2, 3, 4]
}

test "a culvert lets water under a dam, whichever end is nearer the outlet" {
  search = run(with_culverts(strip([0, 10, 100, 20, 30], [0]), [(1, 3)]))
  expect search.order == [0, 1, 3, 4, 2]
  expect search.drains.map(drain => drain.level) == [0, 10, 100, 20, 30]
  expect levels(with_culverts(strip([30, 20, 100, 10, 0], [4]), [(1, 3)])) == [30, 20, 100, 10, 0]
}

test "ordinary neighbors are reached first, and then far ends in reading order" {
  pairs = [(0, 5), (3, 5), (0, 3)]
  turns = each([0, 1, 2], [0, 2, 1], [1, 0, 2], [1, 2, 0], [2, 0, 1], [2, 1, 0])
  terrain = with_culverts(strip([0, 20, 90, 20, 90, 20], [0]), turns.map(turn => pairs[turn]))
  expect run(terrain).order == [0, 1, 3, 5, 2, 4]
}

// Drowns the whole terrain, and lets the water run off until nothing changes. It has no frontier,
// and works out for itself which cells touch.
fn levels_by_draining(terrain: Terrain) -> List<Int> {
  columns = terrain.grid.columns
  var water = terrain.cells()
    .map(cell => if terrain.is_outlet[cell] { Int(terrain.ground[cell]) } else { 1000 })
  loop {
    before = copy water
    for a in 0..water.size {
      for b in 0..water.size {
        distance = (a % columns - b % columns).pow(2) + (a / columns - b / columns).pow(2)
        if distance == 1
            or (distance == 2 and terrain.grid.joins_corners)
            or is_piped(terrain, a, b) {
          water[a] = min(water[a], max(terrain.ground[a], water[b]))
        }
      }
    }

    if water == before { return water }
  }
}

test "the levels are those that are left when a drowned terrain drains" (sketch: Sketch) {
  expect levels(sketch.terrain()) == levels_by_draining(sketch.terrain())
}

// Searches as README.md says, and returns each cell as it's taken, with the one that it drains to.
fn plain_search(terrain: Terrain) -> List<(Cell, Cell?)> {
  cells = terrain.cells()
  var waiting = cells.filter(cell => terrain.is_outlet[cell])
  var level = copy terrain.ground, next: List<Cell?> = List.filled(cells.size, none)
  var taken = List<Cell>()
  while waiting.min_by(cell => (level[cell], level[cell] == terrain.ground[cell])) is some(lowest) {
    waiting.retain(cell => cell != lowest)
    taken.push(lowest)
    far_ends = cells.filter(cell => is_piped(terrain, lowest, cell))
    for cell in terrain.grid.neighbors(lowest) + far_ends {
      if taken.has(cell) or waiting.has(cell) { continue }
      level[cell] = max(level[cell], level[lowest])
      next[cell] = lowest
      waiting.push(cell)
    }
  }

  taken.map(cell => (cell, next[cell]))
}

test "the order and the arrows are those of a plain search" (sketch: Sketch) {
  search = run(sketch.terrain())
  expect search.order.map(cell => (cell, search.drains[cell].next))
    == plain_search(sketch.terrain())
}
