// Which ponds are too shallow to show. Hiding them changes nothing in a study.
import json { Json }

import ./grid { Cell }
import ./outcome { Outcome }
import ./pond_changes { PondChange }
import ./ponds { water_on }
import ./study { Study }

// How deep a puddle can be. Every pond is at least 1 cm deep, so with `off` there are none.
pub table PuddleDepth | label: Str | centimeters: Int {
  off                 | "Off"      | 0
  two                 | "2 cm"     | 2
  five                | "5 cm"     | 5
  ten                 | "10 cm"    | 10
  twenty              | "20 cm"    | 20
}

pub PuddleDepth is Json

// Somewhere on the grid, this pond's gap holds back water that's deeper than the choice.
pub spec fn is_deeper(outcome: Outcome, place: Int, limit: PuddleDepth) -> Bool {
  0 <= place < outcome.ponds.size
    and (any cell, drain in outcome.flood.drains {
      drain.gap == outcome.ponds[place].gap and water_on(outcome.flood, cell) > limit.centimeters
    })
}

// `place` is a pond's place in the outcome.
pub fn is_puddle(outcome: Outcome, place: Int, limit: PuddleDepth) -> Bool {
  require 0 <= place < outcome.ponds.size
  claim result == not is_deeper(outcome, place, limit)
  claim if limit == :off { not result }

  prove every cell, drain in outcome.flood.drains {
    if water_on(outcome.flood, cell) > 0 and drain.gap == outcome.ponds[place].gap {
      outcome.ponds[place].cells.has(cell)
    }
  }

  outcome.ponds[place].cells.all(cell => outcome.flood.depth(cell) <= limit.centimeters)
}

// The places of the ponds that aren't puddles, from the largest to the smallest.
pub fn shown_ponds(outcome: Outcome, limit: PuddleDepth) -> List<Int> {
  claim every place: Int { result.has(place) == is_deeper(outcome, place, limit) }
  claim every i in 1..result.size { result[i - 1] < result[i] }

  var shown = List<Int>()
  for place in 0..outcome.ponds.size {
    if not is_puddle(outcome, place, limit) { shown.push(place) }
  }

  shown
}

// The same ponds in the order of their names, for the table and the download.
pub fn shown_listing(study: Study, limit: PuddleDepth) -> List<Int> {
  claim result == study.listing.filter(place => is_deeper(study.after, place, limit))
  claim if limit == :off { result == study.listing }

  study.listing.filter(place => not is_puddle(study.after, place, limit))
}

// The place of the pond that covers this cell or whose gap it is, unless that's a puddle.
pub fn shown_pond_of(outcome: Outcome, cell: Cell, limit: PuddleDepth) -> Int? {
  require 0 <= cell < outcome.flood.size()
  claim if result is some(place) { 0 <= place < outcome.ponds.size }
  claim every place, pond in outcome.ponds {
    (result == place)
      == ((pond.cells.has(cell) or pond.gap == cell) and is_deeper(outcome, place, limit))
  }

  place = try outcome.pond_of(cell)
  if is_puddle(outcome, place, limit) { none } else { place }
}

// A row stays if any of its ponds is more than a puddle, before the earthworks or after them.
pub fn shown_changes(study: Study, limit: PuddleDepth) -> List<PondChange> {
  claim result == study.changes.filter(change => has_deeper_pond(study, change, limit))
  claim if limit == :off { result == study.changes }

  prove every change in study.changes { has_deeper_pond(study, change, :off) } by {
    if change.family.places_before.size > 0 {
      prove not is_puddle(study.before, change.family.places_before[0], :off)
    } else {
      prove not is_puddle(study.after, change.family.places_after[0], :off)
    }
  }

  study.changes.filter(change => {
    change.family.places_before.any(place => not is_puddle(study.before, place, limit))
      or change.family.places_after.any(place => not is_puddle(study.after, place, limit))
  })
}

spec fn has_deeper_pond(study: Study, change: PondChange, limit: PuddleDepth) -> Bool {
  change.family.places_before.any(place => is_deeper(study.before, place, limit))
    or change.family.places_after.any(place => is_deeper(study.after, place, limit))
}
