// The cells that hold a pond's level along with its gap.
import ./flood {
  Flood, differ_only_in_ground, levels_rise_no_more_than_ground, no_way_out_is_lower,
}
import ./grid { Cell }
import ./outcome { Outcome }

// The other cells along a gap's arrows whose ground is exactly as high, in the order of the arrows.
pub fn tied_with(flood: Flood, gap: Cell) -> List<Cell> {
  require 0 <= gap < flood.size()
  claim every cell: Cell {
    result.has(cell)
      == (cell != gap
        and flood.route(gap).has(cell)
        and flood.terrain.ground[cell] == flood.terrain.ground[gap])
  }

  // Ground that's under another pond is never among them.
  claim if flood.depth(gap) == 0 {
    every cell in result { flood.depth(cell) == 0 }
  }

  flood.route(gap)[1..].filter(cell => flood.terrain.ground[cell] == flood.terrain.ground[gap])
}

// Lowering a gap by 1 cm, with any cells that it's tied with, lowers its pond by exactly 1 cm.
pub proof fn lowering_together_lowers_the_pond(before: Outcome, after: Flood, place: Int) {
  require differ_only_in_ground(before.flood, after) and 0 <= place < before.ponds.size

  spec pond = before.ponds[place]

  require tied_with(before.flood, pond.gap) returns _

  spec tied = tied_with(before.flood, pond.gap)

  require every cell, height in before.flood.terrain.ground {
    is_dug = cell == pond.gap or tied.has(cell)
    after.terrain.ground[cell] == if is_dug { height - 1 } else { height }
  }

  claim every cell in pond.cells { after.drains[cell].level == pond.level - 1 } by {
    falls_with_its_gap(before.flood, after, cell)
  }

  // No level falls by more than the cut, and the old way out is now all below the old level.
  levels_rise_no_more_than_ground(after, before.flood, 1)
  spec way = before.flood.route(pond.gap)
  prove before.flood.drains[pond.cells[0]].gap == pond.gap
  prove before.flood.drains[pond.gap].level == pond.level
  prove every cell in way { after.terrain.ground[cell] < pond.level }
  no_way_out_is_lower(after, way)
  prove after.drains[pond.gap].level < pond.level
}

// Once water can leave a gap from below its old level, it can from all of the pond too.
proof fn falls_with_its_gap(before: Flood, after: Flood, cell: Cell) {
  require differ_only_in_ground(before, after) and 0 <= cell < before.size()
  require every other, height in after.terrain.ground { height <= before.terrain.ground[other] }
  require after.drains[before.drains[cell].gap].level < before.drains[cell].level
  decreases before.turns[cell]
  claim after.drains[cell].level < before.drains[cell].level

  if before.drains[cell].gap != cell and before.drains[cell].next is some(next) {
    falls_with_its_gap(before, after, next)
  }
}

// Lowering a tied gap alone, by any amount, leaves its pond at the same level.
pub proof fn lowering_alone_leaves_the_pond(before: Outcome, after: Flood, place: Int) {
  require differ_only_in_ground(before.flood, after) and 0 <= place < before.ponds.size

  spec pond = before.ponds[place]

  require not tied_with(before.flood, pond.gap).is_empty()
  require every cell, height in before.flood.terrain.ground {
    after.terrain.ground[cell] == height
      or (cell == pond.gap and after.terrain.ground[cell] < height)
  }

  claim every cell in pond.cells { after.drains[cell].level == pond.level } by {
    stays_as_high(before.flood, after, pond.gap, cell)
  }

  // No level rises, and the tie keeps the cell that the gap drains to at the pond's level.
  levels_rise_no_more_than_ground(before.flood, after, 0)
  spec way = before.flood.route(pond.gap)
  prove before.flood.drains[pond.cells[0]].gap == pond.gap
  prove before.flood.drains[pond.gap].level == pond.level
  spec tie = tied_with(before.flood, pond.gap)[0]
  prove tied_with(before.flood, pond.gap).has(tie)
  prove way.size > 1 and before.flood.drains[way[1]].level >= pond.level
}

// A gap's arrow points at its lowest neighbor. If that's no lower, digging the gap opens no lower
// way out.
proof fn stays_as_high(before: Flood, after: Flood, gap: Cell, cell: Cell) {
  require differ_only_in_ground(before, after)
    and 0 <= gap < before.size()
    and 0 <= cell < before.size()
  require every other, height in after.terrain.ground {
    other == gap or height == before.terrain.ground[other]
  }

  spec level = before.drains[gap].level

  require before.drains[gap].next is some(next) and before.drains[next].level >= level
  require before.drains[cell].level >= level
  decreases after.turns[cell]

  claim after.drains[cell].level >= level

  if after.drains[cell].next is some(onward)
      and (cell == gap or before.terrain.ground[cell] < level) {
    stays_as_high(before, after, gap, onward)
  }
}
