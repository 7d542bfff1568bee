// What the map shows at one step of the search.
import ../rules/grid { Cell }
import ../rules/outcome { Outcome }
import ../rules/puddles { PuddleDepth, is_deeper, is_puddle }
import ../rules/terrain { Height, Terrain }
import ./shapes
import ./tints

// `water` has the wet cells of each band of depth, and `reached` the cells of each outlet's hue.
pub data Scene {
  unseen: List<Cell> = [],
  frontier: List<Cell> = [],
  water: List<List<Cell>> = List.filled(tints.water_bands, []),
  reached: List<List<Cell>> = List.filled(tints.outlet_hues, []),
}

// A cell gets its water and its arrow as it joins the frontier. A puddle gets only its arrows.
pub fn Scene.at(outcome: Outcome, step: Int, deepest: Int, puddle_depth: PuddleDepth) -> Scene {
  // The map is given just the cells that are on the search's frontier.
  claim every cell in result.frontier { 0 <= cell < outcome.flood.size() }
  claim every cell in 0..outcome.flood.size() {
    result.frontier.has(cell) == outcome.flood.is_on_frontier(cell, step)
  }

  // It's given water on all that's been reached of each pond that's deep enough, and on no puddle.
  claim every cell, found in outcome.pond_at {
    result.has_water_on(cell)
      == (found is some(place)
        and is_deeper(outcome, place, puddle_depth)
        and outcome.flood.stage_at(cell, step) != :unseen)
  }

  // Water that's deeper than the choice is never missing from the finished map.
  claim every cell in 0..outcome.flood.size() {
    if step >= outcome.flood.size() and outcome.flood.depth(cell) > puddle_depth.centimeters {
      result.has_water_on(cell)
    }
  }

  flood = outcome.flood
  is_hidden = List.filled_by(outcome.ponds.size, place => is_puddle(outcome, place, puddle_depth))
  var scene = Scene {}
  for cell, drain in flood.drains {
    invariant every other, found in outcome.pond_at {
      scene.has_water_on(other)
        == (other < cell
          and found is some(place)
          and not is_hidden[place]
          and flood.stage_at(other, step) != :unseen)
    }

    stage = flood.stage_at(cell, step)
    if stage == :unseen {
      scene.unseen.push(cell)
      continue
    }

    if stage == :frontier { scene.frontier.push(cell) }
    if outcome.pond_at[cell] is some(place) and not is_hidden[place] {
      scene.water[tints.water_band(flood.depth(cell), deepest)].push(cell)
    }

    scene.reached[hue_of(outcome, drain.outlet)].push(cell)
  }

  scene
}

spec fn Scene.has_water_on(self, cell: Cell) -> Bool {
  any band in @water { band.has(cell) }
}

pub fn hue_of(outcome: Outcome, outlet: Cell) -> Int {
  outcome.catchments.partition_point(catchment => catchment.outlet < outlet) % tints.outlet_hues
}

// The cells of each band of height.
pub fn ground_layers(terrain: Terrain, limits: [Height]) -> List<List<Cell>> {
  var layers = List.filled(tints.ground_bands, List<Cell>())
  for cell, height in terrain.ground { layers[tints.ground_band(limits, height)].push(cell) }
  layers
}

// Short arrows sit on the line between two cells, which leaves their middles free for numbers. One
// that goes through a culvert is drawn with that.
pub fn arrows(outcome: Outcome, cells: [Cell], are_short: Bool) -> Text {
  (tail, tip) = if are_short { (8, 12) } else { (-4, 6) }
  var path = ""
  for cell in cells {
    next = outcome.flood.drains[cell].next else continue
    if outcome.flood.through_culvert(cell) is not none { continue }
    path.add(shapes.arrow(outcome.flood.terrain.grid, cell, next, tail, tip))
  }

  path
}

// An arrowhead on each culvert that the search has used by that step. A large grid's cells are
// drawn smaller, unless they show their heights, so its arrowheads cover more of them.
pub fn culvert_directions(outcome: Outcome, step: Int, shows_heights: Bool) -> Text {
  (flood, grid) = (outcome.flood, outcome.flood.terrain.grid)
  size = 5 + if shows_heights { 0 } else { max(grid.columns / 4, grid.rows / 2) }
  var path = ""
  for culvert in flood.terrain.culverts.list {
    (from, to) = flood.direction_of(culvert) else continue
    if flood.stage_at(from, step) != :unseen { path.add(shapes.arrowhead(grid, from, to, size)) }
  }

  path
}

// The lines where the search from one outlet has met the search from another.
pub fn divides(outcome: Outcome, step: Int) -> Text {
  flood = outcome.flood
  shapes.borders(flood.terrain.grid, (a, b) => {
    (some(one), some(other)) = (a, b) else return false
    flood.drains[one].outlet != flood.drains[other].outlet
      and flood.stage_at(one, step) != :unseen
      and flood.stage_at(other, step) != :unseen
  })
}

// A strip of shade where higher ground lies to the north or the west, which shows up the dikes.
pub fn shade(terrain: Terrain) -> Text {
  grid = terrain.grid
  relief = terrain.highest() - terrain.lowest()
  var path = ""
  for cell in terrain.cells() {
    (x, y) = shapes.corner(grid, cell)
    (column, row) = (grid.column_of(cell), grid.row_of(cell))
    north = shade_width(terrain, cell, grid.cell_at(column, row - 1), relief)
    west = shade_width(terrain, cell, grid.cell_at(column - 1, row), relief)
    if north > 0 { path.add("M{x} {y}h{shapes.side}v{north}h-{shapes.side}z") }
    if west > 0 { path.add("M{x} {y}h{west}v{shapes.side}h-{west}z") }
  }

  path
}

fn shade_width(terrain: Terrain, cell: Cell, beside: Cell?, relief: Int) -> Int {
  rise = terrain.ground[beside else return 0] - terrain.ground[cell]
  if rise > 0 { min(rise * 20 / relief, 4) } else { 0 }
}
