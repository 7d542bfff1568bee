// The area that drains through each culvert.
import fields

import ./culverts { Culvert }
import ./flood { Flood }
import ./grid { Cell }

// `from` is the end whose arrow goes through the culvert, and `area` is a number of cells, which
// includes that one. If no arrow uses the culvert, its area is 0 and its ends are in reading order.
pub data Flow { from: Cell, to: Cell, area: Int }
pub Flow is fields.Fields

pub fn Flow.unused(culvert: Culvert) -> Flow {
  Flow { from: culvert.first, to: culvert.second, area: 0 }
}

// The largest area comes first, and equal ones go in reading order.
pub fn find(flood: Flood) -> List<Flow> {
  flood.terrain.culverts.list
    .map(culvert => flow_through(flood, culvert))
    .sorted_by(flow => (-flow.area, flow.from, flow.to))
}

fn flow_through(flood: Flood, culvert: Culvert) -> Flow {
  (first, second) = (culvert.first, culvert.second)
  if flood.drains[first].next == second {
    Flow { from: first, to: second, area: area_behind(flood, first) }
  } else if flood.drains[second].next == first {
    Flow { from: second, to: first, area: area_behind(flood, second) }
  } else {
    Flow.unused(culvert)
  }
}

// Counts the cells whose arrows pass this one. Each is taken after the cell that it drains to.
fn area_behind(flood: Flood, end: Cell) -> Int {
  var is_behind = List.filled(flood.size(), false)
  for cell in flood.order {
    is_behind[cell] = cell == end or (flood.drains[cell].next is some(next) and is_behind[next])
  }

  is_behind.count(it => it)
}
