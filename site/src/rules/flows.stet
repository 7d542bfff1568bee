// The area that drains through each culvert.
import fields

import ./culverts { Culvert }
import ./flood { Flood }
import ./grid { Cell }

// `from` is the end whose arrow goes through the culvert, and `area` is a number of cells, which
// includes that one. If no arrow uses the culvert, its area is 0 and its ends are in reading order.
pub data Flow { from: Cell, to: Cell, area: Int }
pub Flow is fields.Fields

pub fn Flow.unused(culvert: Culvert) -> Flow {
  Flow { from: culvert.first, to: culvert.second, area: 0 }
}

// Whether a cell's arrows, sooner or later, step straight from one cell to the other.
spec fn goes_through(flood: Flood, cell: Cell, from: Cell, to: Cell) -> Bool {
  require 0 <= cell < flood.size()
  decreases flood.turns[cell]
  claim if result { 0 <= from < flood.size() and flood.drains[from].next == to }

  next = flood.drains[cell].next else return false
  (cell == from and next == to) or goes_through(flood, next, from, to)
}

spec fn area_through(flood: Flood, from: Cell, to: Cell) -> Int {
  claim (result > 0) == (0 <= from < flood.size() and flood.drains[from].next == to)

  range_list(0, flood.size())
    .count(cell => 0 <= cell < flood.size() and goes_through(flood, cell, from, to))
}

// The area is all that goes through from `from` to `to`, and nothing goes the other way.
spec fn Flow.is_true_of(self, flood: Flood) -> Bool {
  @area == area_through(flood, @from, @to)
    and area_through(flood, @to, @from) == 0
    and (@area > 0 or @from < @to)
}

pub fn find(flood: Flood) -> List<Flow> {
  // Each culvert has one row.
  claim result.size == flood.terrain.culverts.list.size
  claim every culvert in flood.terrain.culverts.list {
    any flow in result { Culvert.between(flow.from, flow.to) == culvert }
  }

  claim every flow in result { flow.is_true_of(flood) }

  // The largest area comes first, and equal ones go in reading order.
  claim every i in 1..result.size {
    (above, below) = (result[i - 1], result[i])
    above.area > below.area
      or (above.area == below.area
        and (above.from < below.from or (above.from == below.from and above.to <= below.to)))
  }

  flood.terrain.culverts.list
    .map(culvert => flow_through(flood, culvert))
    .sorted_by(flow => (-flow.area, flow.from, flow.to))
}

fn flow_through(flood: Flood, culvert: Culvert) -> Flow {
  proved require flood.terrain.culverts.list.has(culvert)
  claim Culvert.between(result.from, result.to) == culvert and result.is_true_of(flood)

  (from, to) = flood.direction_of(culvert) else return Flow.unused(culvert)
  Flow { from, to, area: area_behind(flood, from, to) }
}

// Each cell is taken after the one that it drains to, so one pass is enough.
fn area_behind(flood: Flood, from: Cell, to: Cell) -> Int {
  claim result == area_through(flood, from, to)

  var is_behind = List.filled(flood.size(), false)
  for turn, cell in flood.order {
    invariant every other in 0..flood.size() {
      is_behind[other] == (flood.turns[other] < turn and goes_through(flood, other, from, to))
    }

    next = flood.drains[cell].next else continue
    is_behind[cell] = (cell == from and next == to) or is_behind[next]
  }

  is_behind.count(it => it)
}
