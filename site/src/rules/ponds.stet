// The hollows that a flood fills. A pond is all the water that one gap holds back.
import ./flood { Flood, is_taken_in_one_run }
import ./grid { Cell }
import ./terrain { Height }

// `cells` are in the order that the search took them. `volume` is the sum of their depths in
// centimeters, so it doesn't depend on the size of a cell.
pub data Pond { key gap: Cell, level: Height, cells: List<Cell>, volume: Int }

// Lists the ponds in the order that the search found them.
pub fn find(flood: Flood) -> List<Pond> {
  claim are_ponds_of(flood, result)
  claim result.sum(pond => pond.volume) == all_water(flood)
  claim result.sum(pond => Int(pond.cells.size)) == wet_cell_count(flood)

  behind = wet_cells_by_gap(flood)
  found = behind.map((gap, cells) => Pond {
    gap,
    level: flood.terrain.ground[gap],
    cells,
    volume: volume_on(flood, cells),
  })

  prove every pond in found { is_behind_its_gap(flood, pond) }
  prove every gap, _ in behind {
    any pond in found { pond.gap == gap }
  }

  found
}

fn wet_cells_by_gap(flood: Flood) -> Map<Cell, List<Cell>> {
  claim every gap, cells in result { not cells.is_empty() and are_behind(flood, gap, cells) }
  claim every cell, drain in flood.drains { water_on(flood, cell) == 0 or result.has(drain.gap) }
  claim result.values().sum(cells => water_in(flood, cells)) == all_water(flood)
  claim result.values().sum(cells => Int(cells.size)) == wet_cell_count(flood)

  var behind = Map<Cell, List<Cell>>()
  for turn, cell in flood.order {
    invariant every gap, cells in behind {
      not cells.is_empty()
        and are_in_turn(flood, cells)
        and (every wet in cells {
          water_on(flood, wet) > 0 and flood.drains[wet].gap == gap and flood.turns[wet] < turn
        })
    }

    invariant every wet, drain in flood.drains {
      if water_on(flood, wet) > 0 and flood.turns[wet] < turn {
        behind.get(drain.gap) is some(cells) and cells.has(wet)
      }
    }

    invariant behind.values().sum(cells => water_in(flood, cells))
      == water_in(flood, flood.order[..turn])
    invariant behind.values().sum(cells => Int(cells.size))
      == flood.order[..turn].count(done => water_on(flood, done) > 0)

    if flood.depth(cell) > 0 { behind.get_or_insert(flood.drains[cell].gap, []).push(cell) }
  }

  behind
}

fn volume_on(flood: Flood, cells: [Cell]) -> Int {
  claim result == water_in(flood, cells)

  var volume = 0
  for cell in cells { volume += flood.depth(cell) }
  volume
}

// The cells are in the order that they were taken, so none is there twice.
spec fn are_in_turn(flood: Flood, cells: [Cell]) -> Bool {
  (every cell in cells { 0 <= cell < flood.size() })
    and (every j in 0..cells.size {
      every i in 0..j { flood.turns[cells[i]] < flood.turns[cells[j]] }
    })
}

pub spec fn water_on(flood: Flood, cell: Cell) -> Int {
  if 0 <= cell < flood.size() { flood.drains[cell].level - flood.terrain.ground[cell] } else { 0 }
}

spec fn water_in(flood: Flood, cells: [Cell]) -> Int { cells.sum(cell => water_on(flood, cell)) }

pub spec fn all_water(flood: Flood) -> Int { water_in(flood, flood.order) }

pub spec fn wet_cell_count(flood: Flood) -> Int {
  flood.order.count(cell => water_on(flood, cell) > 0)
}

// Each pond is right, no water is left out, and none is counted twice.
pub spec fn are_ponds_of(flood: Flood, ponds: [Pond]) -> Bool {
  (every pond in ponds { is_behind_its_gap(flood, pond) })
    and (every cell, drain in flood.drains {
      if drain.level > flood.terrain.ground[cell] {
        any pond in ponds { pond.gap == drain.gap }
      }
    })
    and (every j in 0..ponds.size {
      every i in 0..j { ponds[i].gap != ponds[j].gap }
    })
}

// The pond stands at its gap's height, on just those cells where that gap holds water.
spec fn is_behind_its_gap(flood: Flood, pond: Pond) -> Bool {
  flood.terrain.ground.get(pond.gap) == pond.level
    and not pond.cells.is_empty()
    and are_behind(flood, pond.gap, pond.cells)
    and pond.volume == water_in(flood, pond.cells)
}

spec fn are_behind(flood: Flood, gap: Cell, cells: [Cell]) -> Bool {
  (every cell in cells { water_on(flood, cell) > 0 and flood.drains[cell].gap == gap })
    and (every cell, drain in flood.drains {
      if water_on(flood, cell) > 0 and drain.gap == gap { cells.has(cell) }
    })
    and are_in_turn(flood, cells)
}

// A dry cell has no pond, and a wet one has the pond that's behind its gap.
pub spec fn places_each_cell(flood: Flood, ponds: [Pond], places: [Int?]) -> Bool {
  places.size == flood.size()
    and (every cell, drain in flood.drains {
      match places[cell] {
        none => water_on(flood, cell) == 0
        some(place) =>
          water_on(flood, cell) > 0 and 0 <= place < ponds.size and ponds[place].gap == drain.gap
      }
    })
}

// For each of a grid's cells, gives the place in `ponds` of the pond that covers it.
pub fn by_cell(ponds: [Pond], size: Int) -> List<Int?> {
  claim result.size == size
  claim every cell, found in result {
    match found {
      none => every pond in ponds { not pond.cells.has(cell) }
      some(place) => 0 <= place < ponds.size and ponds[place].cells.has(cell)
    }
  }

  var covering: List<Int?> = List.filled(size, none)
  for index, pond in ponds {
    for cell in pond.cells { covering[cell] = index }
  }

  covering
}

// A rewind to the gap's step comes just before the pond fills, and each step after it takes one of
// the pond's cells until it's full.
pub proof fn fills_straight_after_its_gap(flood: Flood, pond: Pond) {
  require is_behind_its_gap(flood, pond)
  claim every place, cell in pond.cells {
    flood.step_of(cell) == flood.step_of(pond.gap) + 1 + place
  } by {
    follows_the_gap(flood, pond, place)
  }
}

proof fn follows_the_gap(flood: Flood, pond: Pond, place: Int) {
  require is_behind_its_gap(flood, pond) and 0 <= place < pond.cells.size
  decreases place
  claim flood.turns[pond.cells[place]] == flood.turns[pond.gap] + 1 + place

  cell = pond.cells[place]
  is_taken_in_one_run(flood, cell)
  if place > 0 { follows_the_gap(flood, pond, place - 1) }

  // The cell that was taken at this turn is one of the pond's, and none of its earlier ones.
  turn = flood.turns[pond.gap] + 1 + place
  prove cell != pond.gap
  prove flood.drains[flood.order[turn]].gap == pond.gap and flood.order[turn] != pond.gap
}
