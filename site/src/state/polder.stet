// The plan that's open, and all that follows from it.
import storage
import extra/undo { History }
import ../rules/plan { Plan }

import ../examples/examples { Example }
import ../rules/study { Study }
import ../words/units { Scale }

// A tab reads this only as it opens, so two tabs can try different earthworks side by side.
live saved = storage.slot("plan", Example.reigerpolder.plan())

pub var plan = @saved.value
var history = History<Plan>.new(max_steps: 200)

pub live can_undo = @history.can_undo()
pub live can_redo = @history.can_redo()

pub live terrain = @plan.terrain()
pub live grid = @plan.survey.grid
pub live has_earthworks = @plan.ground != @plan.survey.ground
pub live scale = Scale { cell_width: @plan.cell_width, grid_size: @grid.size() }

// This is none until there's an outlet.
pub live study = Study.of(@plan)

// The two floods share one scale of blues, so that a pond that's been lowered looks paler.
pub live deepest = if @study is some(study) {
  max(study.before.deepest(), study.after.deepest())
} else {
  0
}

pub fn change(make_change: fn(edit Plan)) {
  var next = @plan
  make_change(edit next)
  if next == @plan { return }
  @history.record(replace(edit @plan, next))
  @saved.set(@plan)
}

pub fn step_back() {
  if @history.undo(edit @plan) { @saved.set(@plan) }
}

pub fn step_forward() {
  if @history.redo(edit @plan) { @saved.set(@plan) }
}
