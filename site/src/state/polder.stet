// The plan that's open, and the steps that change it.
import ../rules/plan { Plan }
import ../rules/versions { Versions }
import ../words/units { Scale }
import ./saving

// A tab reads what's saved only as it opens, so two tabs can try different earthworks side by side.
var versions = Versions(saving.last_used)

pub live plan = @versions.current.plan.value
pub live opening = @versions.current.opening
pub live can_undo = @versions.can_undo()
pub live can_redo = @versions.can_redo()
pub live one_step_away = @versions.polders_one_step_away()

pub live terrain = @plan.terrain()
pub live grid = @plan.baseline.grid
pub live has_earthworks = @plan.has_earthworks()
pub live has_culverts = not @plan.culverts.list.is_empty()
pub live scale = Scale { cell_width: @plan.cell_width, grid_size: @grid.size() }

pub fn change(make_change: fn(edit Plan)) {
  var changed = copy @plan
  make_change(edit changed)
  take_step(it => it.revise(changed))
}

pub fn open(chosen: Plan) { take_step(it => it.open(chosen)) }
pub fn undo() { take_step(it => it.undo()) }
pub fn redo() { take_step(it => it.redo()) }

fn take_step(step: fn(edit Versions) -> Bool) {
  earlier = copy @versions.current
  if step(edit @versions) { saving.save_step(earlier, @versions.current) }
}
