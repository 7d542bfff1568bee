// The area that each outlet drains.
import ./flood { Flood }
import ./grid { Cell }

// `area` is a number of cells, which includes the outlet's own.
pub data Catchment { key outlet: Cell, area: Int }

// How many cells have arrows that end at this outlet.
pub spec fn area_of(flood: Flood, outlet: Cell) -> Int {
  flood.drains.count(drain => drain.outlet == outlet)
}

// Each outlet is listed once, with its area.
pub spec fn are_catchments_of(flood: Flood, catchments: [Catchment]) -> Bool {
  catchments.map(catchment => catchment.outlet)
      == range_list(0, flood.size()).filter(cell => flood.terrain.is_outlet.get(cell) == true)
    and (every catchment in catchments { catchment.area == area_of(flood, catchment.outlet) })
}

pub fn find(flood: Flood) -> List<Catchment> {
  // The areas add up to exactly the whole grid.
  claim result.sum(catchment => catchment.area)
    == flood.terrain.grid.columns * flood.terrain.grid.rows
  claim are_catchments_of(flood, result)

  areas = area_by_cell(flood)
  var found = List<Catchment>()
  for cell, area in areas {
    invariant found.sum(catchment => catchment.area) == areas[..cell].sum()

    if flood.terrain.is_outlet[cell] { found.push(Catchment { outlet: cell, area }) }
  }

  found
}

// For each cell, counts the cells whose arrows end there.
fn area_by_cell(flood: Flood) -> List<Int> {
  claim result.size == flood.size() and result.sum() == flood.size()
  claim every cell, area in result { area == flood.drains.count(drain => drain.outlet == cell) }
  claim every cell, area in result { area == 0 or flood.terrain.is_outlet[cell] }

  var areas = List.filled(flood.size(), 0)
  for drain in flood.drains { areas[drain.outlet] += 1 }
  areas
}
