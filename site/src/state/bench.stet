// What a person can do with the polder. Each function keeps the plan, the replay and the selection
// in step.
import ../rules/grid { Cell }
import ../rules/plan { Plan }
import ../rules/ponds { Pond }
import ./polder
import ./replay

pub var selected: Cell? = none

pub fn open(chosen: Plan) {
  @selected = none
  polder.replace_plan(chosen)
  replay.restart()
}

pub fn select(cell: Cell?) { @selected = cell }

// Water that's on the map leads back to its gap. A hollow that the replay hasn't come to yet is
// just ground, so a click there doesn't skip ahead.
pub fn inspect(cell: Cell) {
  @selected = cell
  flood = (polder.study else return).after.flood
  if flood.depth(cell) > 0 and flood.stage_at(cell, replay.step) != :unseen {
    rewind_to_gap(flood.drains[cell].gap)
  }
}

pub fn rewind_to_gap(gap: Cell) {
  study = polder.study else return
  @selected = gap
  replay.wind_to(study.after.flood.step_of(gap))
}

pub fn watch_fill(pond: Pond) {
  study = polder.study else return
  first = study.after.flood.step_of(pond.gap)
  replay.play_between(first, first + pond.cells.size)
}
