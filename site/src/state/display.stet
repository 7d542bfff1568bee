// How the map is being looked at. None of this changes a result.
import storage

import ../rules/grid { Cell }
import ../rules/outcome { Outcome }
import ../rules/puddles { PuddleDepth, shown_pond_of }
import ./polder

// A grid this small has room for its numbers without scrolling.
const roomy_side = 10

var wants_heights: Bool? = none
var pointed_at: Cell? = none

live saved_puddle_depth = storage.slot("puddle_depth", PuddleDepth.off)
pub live puddle_depth = @saved_puddle_depth.value

pub live shows_heights =
  @wants_heights else (max(polder.grid.columns, polder.grid.rows) <= roomy_side)

// Undo can put a smaller grid under a pointer that hasn't moved.
pub live hovered: Cell? = if @pointed_at is some(cell) and polder.grid.has(cell) {
  cell
} else {
  none
}

// The place of the pond that covers this cell or whose gap it is, unless that's hidden as a puddle.
pub fn pond_shown_at(outcome: Outcome, cell: Cell) -> Int? {
  shown_pond_of(outcome, cell, @puddle_depth)
}

pub fn toggle_heights() { @wants_heights = not @shows_heights }
pub fn hide_puddles(depth: PuddleDepth) { @saved_puddle_depth.set(depth) }
pub fn point_at(cell: Cell?) { @pointed_at = cell }
