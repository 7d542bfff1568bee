// The plan that's open, and all that follows from it.
import ../rules/plan { Plan }
import ../examples/examples { Example }
import ../rules/study { Study }
import ../words/units { Scale }

pub var plan = Example.reigerpolder.plan()

pub live terrain = @plan.terrain()
pub live grid = @plan.survey.grid
pub live scale = Scale { cell_width: @plan.cell_width, grid_size: @grid.size() }

// This is none until there's an outlet.
pub live study = Study.of(@plan)

// The two floods share one scale of blues, so that a pond that's been lowered looks paler.
pub live deepest = if @study is some(study) {
  max(study.before.deepest(), study.after.deepest())
} else {
  0
}

pub fn replace_plan(next: Plan) { @plan = next }
