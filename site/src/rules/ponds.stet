// The hollows that a flood fills. A pond is all the water that one gap holds back.
import ./flood { Flood }
import ./grid { Cell }
import ./terrain { Height }

// `cells` are in the order that the search took them. `volume` is the sum of their depths in
// centimeters, so it doesn't depend on the size of a cell.
pub data Pond { key gap: Cell, level: Height, cells: List<Cell>, volume: Int }

// Lists the ponds in the order that the search found them.
pub fn find(flood: Flood) -> List<Pond> {
  claim every pond in result { is_behind_its_gap(flood, pond) }

  // No water is left out, and none is counted twice.
  claim every cell, drain in flood.drains {
    if drain.level > flood.terrain.ground[cell] {
      any pond in result { pond.gap == drain.gap }
    }
  }

  claim every j in 0..result.size {
    every i in 0..j { result[i].gap != result[j].gap }
  }

  wet = flood.order.filter(cell => flood.depth(cell) > 0)
  behind = wet.group_by(cell => flood.drains[cell].gap)
  prove has_no_repeats(wet)
  prove every _, cells in behind { has_no_repeats(cells) }
  behind.map((gap, cells) => Pond {
    gap,
    level: flood.terrain.ground[gap],
    cells,
    volume: volume_on(flood, cells),
  })
}

fn volume_on(flood: Flood, cells: [Cell]) -> Int {
  claim result == cells.sum(cell => water_on(flood, cell))

  var volume = 0
  for cell in cells { volume += flood.depth(cell) }
  volume
}

spec fn has_no_repeats(cells: [Cell]) -> Bool {
  every j in 0..cells.size {
    every i in 0..j { cells[i] != cells[j] }
  }
}

spec fn water_on(flood: Flood, cell: Cell) -> Int {
  if 0 <= cell < flood.size() { flood.drains[cell].level - flood.terrain.ground[cell] } else { 0 }
}

// The pond stands at its gap's height, on just those cells where that gap holds water.
spec fn is_behind_its_gap(flood: Flood, pond: Pond) -> Bool {
  flood.terrain.ground.get(pond.gap) == pond.level
    and not pond.cells.is_empty()
    and (every cell in pond.cells {
      water_on(flood, cell) > 0 and flood.drains[cell].gap == pond.gap
    })
    and (every cell, drain in flood.drains {
      if water_on(flood, cell) > 0 and drain.gap == pond.gap { pond.cells.has(cell) }
    })
    and has_no_repeats(pond.cells)
    and pond.volume == pond.cells.sum(cell => water_on(flood, cell))
}

// For each of a grid's cells, gives the place in `ponds` of the pond that covers it.
pub fn by_cell(ponds: [Pond], size: Int) -> List<Int?> {
  var covering: List<Int?> = List.filled(size, none)
  for index, pond in ponds {
    for cell in pond.cells { covering[cell] = index }
  }

  covering
}
