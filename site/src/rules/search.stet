// The priority-flood method. It starts at the outlets and works inward, always from the lowest cell
// on its frontier.
import ./drain { Drain, follows_its_arrow, is_at_rest, names_real_cells }
import ./grid { Cell }
import ./terrain { Terrain }

pub type Stage = unseen | frontier | taken

// `order` lists the cells that have been taken, and `turns` gives each one's place in that list.
pub type Search {
  pub readonly terrain: Terrain,
  pub readonly stages: List<Stage>,
  pub readonly drains: List<Drain>,
  pub readonly order: List<Cell>,
  pub readonly turns: List<Int>,
  frontier: List<Cell>,
}
  claim @stages.size == @terrain.size()
    and @drains.size == @stages.size
    and @turns.size == @stages.size
  // The frontier and the order each list the cells of their stage, once.
  claim every cell in @frontier { 0 <= cell < @stages.size and @stages[cell] == :frontier }
  claim every cell, stage in @stages { stage != :frontier or @frontier.has(cell) }
  claim every j in 0..@frontier.size {
    every i in 0..j { @frontier[i] != @frontier[j] }
  }
  claim @order.size == @stages.count(stage => stage == :taken)
  claim every turn, cell in @order {
    0 <= cell < @stages.size and @stages[cell] == :taken and @turns[cell] == turn
  }
  claim every cell, stage in @stages {
    stage != :taken or (0 <= @turns[cell] < @order.size and @order[@turns[cell]] == cell)
  }
  // What's been found so far is right.
  claim every cell, stage in @stages {
    if stage == :unseen {
      not @terrain.is_outlet[cell]
    } else {
      follows_its_arrow(@terrain, @drains, cell) and names_real_cells(@terrain, @drains[cell])
    }
  }
  claim every a in 0..@stages.size {
    every b in 0..@stages.size {
      if @terrain.joins(a, b) and @stages[a] != :unseen and @stages[b] != :unseen {
        is_at_rest(@terrain, @drains, a, b)
      }
    }
  }
  claim every cell, stage in @stages {
    stage == :unseen
      or (@stages[@drains[cell].gap] != :unseen
        and @drains[@drains[cell].gap].gap == @drains[cell].gap)
  }
  // An arrow points at a cell that was taken earlier.
  claim every cell, stage in @stages {
    if stage != :unseen and @drains[cell].next is some(next) {
      @stages[next] == :taken and (stage == :frontier or @turns[next] < @turns[cell])
    }
  }
  // No other neighbor was taken before that one.
  claim every a in 0..@stages.size {
    every b in 0..@stages.size {
      if @terrain.joins(a, b) and @stages[a] != :unseen and @stages[b] == :taken {
        if @drains[a].next is some(next) { @turns[next] <= @turns[b] }
      }
    }
  }
  // The level only rises, and a hollow is finished before the search moves on.
  claim every j in 0..@order.size {
    every i in 0..j { @drains[@order[i]].level <= @drains[@order[j]].level }
  }
  claim every turn, cell in @order {
    @drains[cell].gap == cell or (turn > 0 and @drains[@order[turn - 1]].gap == @drains[cell].gap)
  }
  claim every cell, stage in @stages {
    stage != :frontier or waits_behind(@terrain, @drains, cell, @order.last())
  }
  // Only the latest cell to be taken can have neighbors that are still unseen.
  claim every a in 0..@stages.size {
    every b in 0..@stages.size {
      if @terrain.joins(a, b) and @stages[a] == :taken and @stages[b] == :unseen {
        @order.last() == a
      }
    }
  }

// A frontier cell is no lower than the latest one, and is either dry or behind the same gap.
spec fn waits_behind(terrain: Terrain, drains: [Drain], cell: Cell, latest: Cell?) -> Bool {
  require drains.size == terrain.size() and 0 <= cell < drains.size

  is_dry = drains[cell].level == terrain.ground[cell]
  taken = latest else return is_dry
  0 <= taken < drains.size
    and drains[taken].level <= drains[cell].level
    and (is_dry or drains[cell].gap == drains[taken].gap)
}

// No cell that's been taken has an unseen neighbor.
spec fn Search.is_between_steps(self) -> Bool {
  every a in 0..@stages.size {
    every b in 0..@stages.size {
      if @terrain.joins(a, b) and @stages[a] == :taken { @stages[b] != :unseen }
    }
  }
}

pub fn run(terrain: Terrain) -> Search {
  require terrain.is_outlet.has(true)
  claim identical(result.terrain, terrain)
  claim every stage in result.stages { stage == :taken }
  claim terminates
  claim never panics

  var search = start(terrain)
  while not search.frontier.is_empty() {
    decreases terrain.size() - search.order.size

    search.step()
  }

  proof reaches_everywhere(search)
  search
}

fn start(terrain: Terrain) -> Search {
  claim identical(result.terrain, terrain) and result.order.is_empty()

  var frontier = List<Cell>()
  for cell, is_outlet in terrain.is_outlet {
    invariant every outlet in frontier { 0 <= outlet < cell and terrain.is_outlet[outlet] }
    invariant every other in 0..cell { not terrain.is_outlet[other] or frontier.has(other) }

    if is_outlet { frontier.push(cell) }
  }

  Search {
    terrain,
    stages: terrain.is_outlet.map(is_outlet => if is_outlet {
      Stage.frontier
    } else {
      Stage.unseen
    }),
    drains: List.filled_by(terrain.size(), cell => Drain {
      level: terrain.ground[cell],
      next: none,
      outlet: cell,
      gap: cell,
    }),
    order: [],
    turns: List.filled(terrain.size(), 0),
    frontier,
  }
}

// Takes the lowest cell off the frontier, and puts its unseen neighbors on.
fn Search.step(edit self) {
  proved require @is_between_steps() and not @frontier.is_empty()
  claim @is_between_steps() and @order.size == old @order.size + 1
  claim identical(@terrain, old @terrain)

  cell = @take_lowest()
  neighbors = @terrain.neighbors(cell)
  for at, neighbor in neighbors {
    invariant @order.last() == cell
      and @order.size == old @order.size + 1
      and identical(@terrain, old @terrain)
    invariant every i in 0..at { @stages[neighbors[i]] != :unseen }

    if @stages[neighbor] == :unseen { @reach(neighbor, cell) }
  }
}

// The lowest rank goes first. At equal levels a cell that's under water beats a dry one, so that a
// whole hollow fills from one gap.
fn Search.rank(self, cell: Cell) -> Int {
  require 0 <= cell < @drains.size

  level = @drains[cell].level
  2 * level + if level > @terrain.ground[cell] { 0 } else { 1 }
}

// Returns a place in the frontier. Among equals it's the cell that has waited longest, which gives
// the shortest routes over level ground.
fn Search.find_lowest(self) -> Int {
  require not @frontier.is_empty()
  claim 0 <= result < @frontier.size
  claim every cell in @frontier { @rank(@frontier[result]) <= @rank(cell) }

  var lowest = 0
  for at, cell in @frontier {
    if @rank(cell) < @rank(@frontier[lowest]) { lowest = at }
  }

  lowest
}

fn Search.take_lowest(edit self) -> Cell {
  proved require @is_between_steps() and not @frontier.is_empty()
  claim @order == old @order + [result] and identical(@terrain, old @terrain)

  lowest = @find_lowest()
  cell = @frontier.remove(lowest)
  @stages[cell] = :taken
  @turns[cell] = @order.size
  @order.push(cell)
  cell
}

// Gives a cell its arrow, and raises it to the level of the cell that it drains to if it's lower.
fn Search.reach(edit self, cell: Cell, from: Cell) {
  proved require @order.last() == from and @terrain.joins(from, cell) and @stages[cell] == :unseen
  claim @stages == (old @stages).with_item_at(cell, :frontier)
  claim identical(@order, old @order) and identical(@terrain, old @terrain)

  below = @drains[from]
  ground = @terrain.ground[cell]
  gap = if ground < below.level { below.gap } else { cell }
  @drains[cell] = Drain { level: max(ground, below.level), next: from, outlet: below.outlet, gap }
  @stages[cell] = :frontier
  @frontier.push(cell)
}

// With an empty frontier, touching cells are at the same stage, so all are at the outlets' stage.
proof fn reaches_everywhere(search: Search) {
  require search.frontier.is_empty()
    and search.is_between_steps()
    and search.terrain.is_outlet.has(true)
  claim every stage in search.stages { stage == :taken }

  prove every cell in 0..search.stages.size { search.stages[cell] == search.stages[0] } by {
    matches_first(search, cell)
  }
}

proof fn matches_first(search: Search, cell: Cell) {
  require search.frontier.is_empty()
    and search.is_between_steps()
    and 0 <= cell < search.stages.size
  decreases cell
  claim search.stages[cell] == search.stages[0]

  if cell > 0 {
    matches_first(search, search.terrain.grid.toward_first(cell))
  }
}
