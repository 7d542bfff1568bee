import ./sketches { Sketch, flooded, rough_plan, strip }

test "there's no flood without an outlet" { expect Flood.of(strip([0, 10], [])) is none }

test "a route follows the arrows to an outlet" {
  flood = flooded(strip([0, 50, 10, 40, 20], [0, 4]))
  expect flood.route(2) == [2, 3, 4]
  expect flood.route(1) == [1, 0]
  expect flood.route(4) == [4]
}

test "an earlier moment of the search can be read back" {
  flood = flooded(strip([0, 50, 10, 40, 20], [0, 4]))
  cells = flood.terrain.cells()
  expect cells.map(cell => flood.stage_at(cell, 0))
    == [:frontier, :unseen, :unseen, :unseen, :frontier]
  expect cells.map(cell => flood.stage_at(cell, 2))
    == [:taken, :frontier, :unseen, :frontier, :taken]
}

test "each step of a replay takes the lowest cell on its frontier" (sketch: Sketch) {
  flood = flooded(sketch.terrain())
  for step, taken in flood.order {
    frontier = flood.order.filter(cell => flood.stage_at(cell, step) == :frontier)
    expect frontier.has(taken)
    expect frontier.all(cell => flood.drains[taken].level <= flood.drains[cell].level)
    expect flood.terrain.neighbors(taken).all(cell => flood.stage_at(cell, step + 1) != :unseen)
  }
}

test "at equal levels a wet cell goes first, and then the one that has waited longest" (seed: u32) {
  flood = flooded(rough_plan(seed).baseline)
  joined = flood.terrain.cells()
    .map(cell => flood.drains[cell].next.map(next => flood.step_of(next)) else 0)
  ranks = flood.terrain.cells()
    .map(cell => (flood.drains[cell].level, flood.depth(cell) == 0, joined[cell]))
  for step, taken in flood.order {
    frontier = flood.order.filter(cell => flood.stage_at(cell, step) == :frontier)
    expect frontier.all(cell => ranks[taken] <= ranks[cell])
  }
}
