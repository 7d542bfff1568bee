// Which ponds are too shallow to show. Hiding them changes nothing in a study.
import json { Json }

import ./grid { Cell }
import ./outcome { Outcome }
import ./study { PondChange, Study }

// How deep a puddle can be. Every pond is at least 1 cm deep, so with `off` there are none.
pub table PuddleDepth | label: Str | centimeters: Int {
  off                 | "Off"      | 0
  two                 | "2 cm"     | 2
  five                | "5 cm"     | 5
  ten                 | "10 cm"    | 10
  twenty              | "20 cm"    | 20
}

pub PuddleDepth is Json

// `place` is a pond's place in the outcome.
pub fn is_puddle(outcome: Outcome, place: Int, limit: PuddleDepth) -> Bool {
  require 0 <= place < outcome.ponds.size

  outcome.ponds[place].cells.all(cell => outcome.flood.depth(cell) <= limit.centimeters)
}

// The places of the ponds that aren't puddles, from the largest to the smallest.
pub fn shown_ponds(outcome: Outcome, limit: PuddleDepth) -> List<Int> {
  var shown = List<Int>()
  for place in 0..outcome.ponds.size {
    if not is_puddle(outcome, place, limit) { shown.push(place) }
  }

  shown
}

// The same ponds in the order of their names, for the table and the download.
pub fn shown_listing(study: Study, limit: PuddleDepth) -> List<Int> {
  study.listing.filter(place => not is_puddle(study.after, place, limit))
}

// The place of the pond that covers this cell or whose gap it is, unless that's a puddle.
pub fn shown_pond_of(outcome: Outcome, cell: Cell, limit: PuddleDepth) -> Int? {
  require 0 <= cell < outcome.flood.size()

  place = try outcome.pond_of(cell)
  if is_puddle(outcome, place, limit) { none } else { place }
}

// A row stays if any of its ponds is more than a puddle, before the earthworks or after them.
pub fn shown_changes(study: Study, limit: PuddleDepth) -> List<PondChange> {
  study.changes.filter(change => {
    change.family.before.any(place => not is_puddle(study.before, place, limit))
      or change.family.after.any(place => not is_puddle(study.after, place, limit))
  })
}
