// A finished search, and the rules that it keeps.
import ./culverts { Culvert }
import ./drain { Drain, follows_its_arrow, is_at_rest, names_real_cells }
import ./grid { Cell }
import ./search { Stage }
import ./terrain { Terrain }

// `order` lists the cells as they were taken, and `turns` gives each one's place in that list.
pub type Flood {
  pub readonly terrain: Terrain,
  pub readonly drains: List<Drain>,
  pub readonly order: List<Cell>,
  pub readonly turns: List<Int>,
}
  claim @drains.size == @terrain.size()
    and @order.size == @drains.size
    and @turns.size == @drains.size
  // Every cell is taken once, from the lowest level to the highest.
  claim every turn, cell in @order { 0 <= cell < @turns.size and @turns[cell] == turn }
  claim every cell, turn in @turns { 0 <= turn < @order.size and @order[turn] == cell }
  claim every j in 0..@order.size {
    every i in 0..j { @drains[@order[i]].level <= @drains[@order[j]].level }
  }
  // A hollow is finished before the search moves on.
  claim every turn, cell in @order {
    @drains[cell].gap == cell or (turn > 0 and @drains[@order[turn - 1]].gap == @drains[cell].gap)
  }
  // No filled level is below the ground.
  claim every cell, drain in @drains { drain.level >= @terrain.ground[cell] }
  claim every cell, drain in @drains {
    follows_its_arrow(@terrain, @drains, cell) and names_real_cells(@terrain, drain)
  }
  // A gap is its own gap, so it's never under water.
  claim every drain in @drains { @drains[drain.gap].gap == drain.gap }
  // An arrow points at a cell that was taken earlier, which is why arrows can't loop.
  claim every cell, drain in @drains {
    if drain.next is some(next) { @turns[next] < @turns[cell] }
  }
  // No other neighbor was taken before that one, so the arrow tells when a cell was reached.
  claim every a in 0..@drains.size {
    every b in 0..@drains.size {
      if @terrain.joins(a, b) and @drains[a].next is some(next) { @turns[next] <= @turns[b] }
    }
  }
  claim every a in 0..@drains.size {
    every b in 0..@drains.size {
      if @terrain.joins(a, b) { is_at_rest(@terrain, @drains, a, b) }
    }
  }

// Without an outlet there's nowhere to start, and no level at which water could leave.
pub fn Flood.of(terrain: Terrain) -> Flood? {
  claim (result is not none) == terrain.is_outlet.has(true)
  claim if result is some(flood) { identical(flood.terrain, terrain) }
  claim terminates
  claim never panics

  if not terrain.is_outlet.has(true) { return none }
  found = search.run(terrain)
  Flood { terrain, drains: found.drains, order: found.order, turns: found.turns }
}

pub fn Flood.size(self) -> Size { @drains.size }

// The depth of the water on a cell, in centimeters.
pub fn Flood.depth(self, cell: Cell) -> Int {
  require 0 <= cell < @size()
  claim result >= 0

  @drains[cell].level - @terrain.ground[cell]
}

// The far end that a cell's arrow points at, if it goes through a culvert. Any other arrow is too
// short to be one, which is quicker to see than that it's not in the list.
pub fn Flood.through_culvert(self, cell: Cell) -> Cell? {
  require 0 <= cell < @size()
  claim every other in 0..@size() {
    (result == other)
      == (@drains[cell].next == other and @terrain.culverts.has_between(cell, other))
  }

  next = try @drains[cell].next
  if Culvert.between(cell, next).fits(@terrain.grid) { next } else { none }
}

// The end of a culvert whose arrow goes through it, and then the other end. It's none if no arrow
// uses the culvert.
pub fn Flood.direction_of(self, culvert: Culvert) -> (Cell, Cell)? {
  require culvert.fits(@terrain.grid)

  (first, second) = (culvert.first, culvert.second)
  if @through_culvert(first) == second { return (first, second) }
  if @through_culvert(second) == first { (second, first) } else { none }
}

// Steps count from 1, so that step 0 is the moment before any cell is taken.
pub fn Flood.step_of(self, cell: Cell) -> Int {
  require 0 <= cell < @size()
  claim 1 <= result <= @size() and @order[result - 1] == cell

  @turns[cell] + 1
}

// Where a cell stood once the search had made that many steps.
pub fn Flood.stage_at(self, cell: Cell, step: Int) -> Stage {
  require 0 <= cell < @size()
  claim (result == :taken) == @is_taken_by(cell, step)
  claim (result == :frontier) == @is_on_frontier(cell, step)

  if @step_of(cell) <= step { return :taken }
  next = @drains[cell].next else return :frontier
  if @step_of(next) <= step { :frontier } else { :unseen }
}

pub spec fn Flood.is_taken_by(self, cell: Cell, step: Int) -> Bool {
  any turn, taken in @order { turn < step and taken == cell }
}

// The frontier is the outlets and the neighbors of taken cells, until they're taken themselves.
pub spec fn Flood.is_on_frontier(self, cell: Cell, step: Int) -> Bool {
  require 0 <= cell < @size()

  not @is_taken_by(cell, step)
    and (@terrain.is_outlet[cell]
      or (any turn, taken in @order { turn < step and @terrain.joins(cell, taken) }))
}

// The cell that's taken next is on the frontier, and none there has a lower level.
pub proof fn each_step_takes_the_lowest(flood: Flood, step: Int) {
  require 0 <= step < flood.size()
  claim flood.stage_at(flood.order[step], step) == :frontier
  claim every cell, drain in flood.drains {
    if flood.stage_at(cell, step) == :frontier {
      flood.drains[flood.order[step]].level <= drain.level
    }
  }
}

// A chain of neighbors that ends at an outlet, whether or not it follows the arrows.
pub spec fn is_way_out(terrain: Terrain, way: [Cell]) -> Bool {
  way.size > 0
    and (every cell in way { 0 <= cell < terrain.size() })
    and (every i in 1..way.size { terrain.joins(way[i - 1], way[i]) })
    and terrain.is_outlet[way[way.size - 1]]
}

// Follows the arrows from a cell.
pub fn Flood.route(self, start: Cell) -> List<Cell> {
  require 0 <= start < @size()

  // The arrows lead to the cell's outlet, and never pass a cell twice.
  claim is_way_out(@terrain, result)
    and result[0] == start
    and result.last() == @drains[start].outlet
  claim every i in 1..result.size { @drains[result[i - 1]].next == result[i] }
  claim every j in 0..result.size {
    every i in 0..j { result[i] != result[j] }
  }

  // The level never rises on the way.
  claim every j in 0..result.size {
    every i in 0..j { @drains[result[j]].level <= @drains[result[i]].level }
  }

  // Water at the filled level can leave this way, and passes the gap as it does.
  claim every cell in result { @terrain.ground[cell] <= @drains[start].level }
  claim result.has(@drains[start].gap)
  claim terminates
  claim never panics

  var route: List<Cell> = [start], cell = start
  while @drains[cell].next is some(next) {
    invariant 0 <= cell < @size() and route.last() == cell
    invariant route.has(@drains[start].gap) or @drains[cell].gap == @drains[start].gap

    // Each cell was taken before all those that have been passed, so it can't be one of them.
    invariant every passed in route { 0 <= passed < @size() and @turns[passed] >= @turns[cell] }
    decreases @turns[cell]

    route.push(next)
    cell = next
  }

  route
}

// Water can't leave from any lower level, since every way out has ground that's at least as high.
pub proof fn no_way_out_is_lower(flood: Flood, way: [Cell]) {
  require is_way_out(flood.terrain, way)
  decreases way.size
  claim any cell in way { flood.terrain.ground[cell] >= flood.drains[way[0]].level }

  if way.size > 1 { no_way_out_is_lower(flood, way[1..]) }
}

// The floods are of one polder, and differ only in their ground and their culverts.
pub spec fn have_same_outlets(one: Flood, other: Flood) -> Bool {
  one.terrain.grid == other.terrain.grid and one.terrain.is_outlet == other.terrain.is_outlet
}

pub spec fn differ_only_in_ground(one: Flood, other: Flood) -> Bool {
  have_same_outlets(one, other) and one.terrain.culverts == other.terrain.culverts
}

// If no culvert has gone, and no ground has risen by more than `rise`, no level has either.
pub proof fn levels_rise_no_more_than_ground(before: Flood, after: Flood, rise: Int) {
  require have_same_outlets(before, after)
    and after.terrain.culverts.include(before.terrain.culverts)
  require every cell, height in after.terrain.ground {
    height <= before.terrain.ground[cell] + rise
  }

  claim every cell, drain in after.drains { drain.level <= before.drains[cell].level + rise } by {
    old_way_out_bounds_level(before, after, rise, cell)
  }
}

// Water can still leave along the earlier flood's arrows.
proof fn old_way_out_bounds_level(before: Flood, after: Flood, rise: Int, start: Cell) {
  require have_same_outlets(before, after) and 0 <= start < before.size()
  require after.terrain.culverts.include(before.terrain.culverts)
  require every cell, height in after.terrain.ground {
    height <= before.terrain.ground[cell] + rise
  }

  decreases before.turns[start]
  claim after.drains[start].level <= before.drains[start].level + rise

  if before.drains[start].next is some(next) { old_way_out_bounds_level(before, after, rise, next) }
}

// A cell's gap is taken no later than it is, and the steps between them all fill that gap's pond.
pub proof fn is_taken_in_one_run(flood: Flood, cell: Cell) {
  require 0 <= cell < flood.size()
  decreases flood.turns[cell]

  spec gap = flood.drains[cell].gap
  claim flood.turns[gap] <= flood.turns[cell]
  claim every turn in flood.turns[gap]..=flood.turns[cell] {
    flood.drains[flood.order[turn]].gap == gap
  }

  if gap != cell {
    is_taken_in_one_run(flood, flood.order[flood.turns[cell] - 1])
  }
}
