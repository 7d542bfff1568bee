// All that's known about one terrain.
import ./catchments { Catchment, are_catchments_of }
import ./flood { Flood }
import ./grid { Cell }
import ./ponds { Pond, all_water, are_ponds_of, places_each_cell, wet_cell_count }
import ./terrain { Terrain }

// The ponds go from the largest to the smallest, and `pond_at` gives each cell's place among them.
pub type Outcome {
  pub readonly flood: Flood,
  pub readonly ponds: List<Pond>,
  pub readonly pond_at: List<Int?>,
  pub readonly catchments: List<Catchment>,
}
  claim are_ponds_of(@flood, @ponds)
  claim every i in 1..@ponds.size { @ponds[i - 1].volume >= @ponds[i].volume }
  claim @ponds.sum(pond => pond.volume) == all_water(@flood)
  claim @ponds.sum(pond => Int(pond.cells.size)) == wet_cell_count(@flood)
  claim places_each_cell(@flood, @ponds, @pond_at)
  claim are_catchments_of(@flood, @catchments)
  claim @catchments.sum(catchment => catchment.area) == @flood.terrain.grid.size()

pub fn Outcome.of(terrain: Terrain) -> Outcome? {
  claim (result is not none) == terrain.is_outlet.has(true)
  claim if result is some(made) { identical(made.flood.terrain, terrain) }

  filled = try Flood.of(terrain)
  found = ponds.find(filled).sorted_by(pond => -pond.volume)
  Outcome {
    flood: filled,
    ponds: found,
    pond_at: ponds.by_cell(found, filled.size()),
    catchments: catchments.find(filled),
  }
}

pub fn Outcome.volume(self) -> Int {
  claim result == all_water(@flood)

  @ponds.sum(pond => pond.volume)
}

pub fn Outcome.wet_area(self) -> Int {
  claim result == wet_cell_count(@flood)

  @ponds.sum(pond => Int(pond.cells.size))
}

// The place of the pond that covers this cell, or else of the one whose gap it is.
pub fn Outcome.pond_of(self, cell: Cell) -> Int? {
  require 0 <= cell < @flood.size()
  claim if result is some(place) { 0 <= place < @ponds.size }
  claim every place, pond in @ponds {
    (result == place) == (pond.cells.has(cell) or pond.gap == cell)
  }

  gap = @flood.drains[cell].gap
  prove every pond in @ponds { @flood.drains[pond.cells[0]].gap == pond.gap }
  prove every pond in @ponds {
    (pond.gap == gap) == (pond.cells.has(cell) or pond.gap == cell)
  }

  Int(try @ponds.find_where(pond => pond.gap == gap))
}

pub fn Outcome.deepest(self) -> Int { @flood.order.map(cell => @flood.depth(cell)).max() else 0 }

// Where to start following the water that passes a cell. For a gap that's the deepest cell of its
// pond, and for any other cell it's the cell itself.
pub fn Outcome.source_for(self, cell: Cell) -> Cell {
  pond = @ponds.first_where(candidate => candidate.gap == cell) else return cell
  pond.cells.max_by(wet => @flood.depth(wet)) else panic("a pond has cells")
}
