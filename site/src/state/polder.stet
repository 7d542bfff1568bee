// The plan that's open, and all that follows from it.
import storage
import widgets/toasts
import ../rules/plan { Plan }

import ../examples/examples { Example, is_example }
import ../rules/shelf { Shelf }
import ../rules/study { Study }
import ../rules/versions { Version, Versions }
import ../words/units { Scale }
import ./tabs

// A tab reads this only as it opens, so two tabs can try different earthworks side by side.
live saved = storage.slot("plan", Example.reigerpolder.plan())
live shelf = storage.slot("shelf", Shelf {})

var versions = Versions(@saved.value)

pub live plan = @versions.current.plan.value
pub live opening = @versions.current.opening
live one_step_away = @versions.polders_one_step_away()
pub live own_plans = @shelf.value.plans
pub live next_to_go = @shelf.value.next_to_go(if_own(@plan))

// Whether a change, Undo or Redo would push a polder off. If opening an example would, so would a
// change.
pub live is_shelf_crowded = not @shelf.value.has_room_to_revise(if_own(@plan), tabs.shares_polder)
  or @one_step_away.any(other => not @shelf.value.has_room_to_move_on(if_own(@plan), if_own(other)))

pub live can_undo = @versions.can_undo()
pub live can_redo = @versions.can_redo()

pub live terrain = @plan.terrain()
pub live grid = @plan.survey.grid
pub live has_earthworks = @plan.has_earthworks()
pub live has_culverts = not @plan.culverts.list.is_empty()
pub live scale = Scale { cell_width: @plan.cell_width, grid_size: @grid.size() }

// This is none until there's an outlet.
pub live study = Study.of(@plan)

// The two floods share one scale of blues, so that a pond that's been lowered looks paler.
pub live deepest = if @study is some(study) {
  max(study.before.deepest(), study.after.deepest())
} else {
  0
}

// These stay until they're dismissed, since someone's work is missing.
task report_unread_saves {
  if @saved.is_unreadable {
    toasts.show(
      "The saved polder couldn't be read, so the page opened an example.",
      kind: :warning,
      duration: 0s,
    )
  }

  if @shelf.is_unreadable {
    toasts.show(
      "Your polders couldn't be read, so that list starts empty.",
      kind: :warning,
      duration: 0s,
    )
  }
}

// A tab that's asleep may hear nothing of what the others do.
task catch_up {
  loop {
    await Window.wait_for(["visibilitychange"])
    tabs.exchange_marks()
    @shelf.read_again()
  }
}

// Back can return to a page that was left, during which other tabs were free to replace its polder.
task come_and_go {
  loop {
    tabs.arrive(@plan)
    await Window.wait_for(["pagehide"])
    tabs.leave()
    await Window.wait_for(["pageshow"])
    put_back()
  }
}

fn put_back() {
  open_plan = if_own(@plan) else return
  if not @shelf.change(it => it.put_back(open_plan)) {
    toasts.show(
      "“{open_plan.name}” is no longer in Your polders, which is full. Changing it puts it back.",
      kind: :warning,
      duration: 0s,
    )
  }
}

pub fn change(make_change: fn(edit Plan)) {
  var changed = copy @plan
  make_change(edit changed)
  take_step(it => it.revise(changed))
}

pub fn open(chosen: Plan) { take_step(it => it.open(chosen)) }
pub fn undo() { take_step(it => it.undo()) }
pub fn redo() { take_step(it => it.redo()) }

fn take_step(step: fn(edit Versions) -> Bool) {
  earlier = copy @versions.current
  if step(edit @versions) { save_after(earlier) }
}

fn save_after(earlier: Version) {
  (now, was_shared) = (copy @versions.current, tabs.shares_polder)
  @saved.set(now.plan.value)
  @shelf.change(it => {
    if earlier.opening == now.opening {
      it.revise(if_own(earlier.plan.value), if_own(now.plan.value), was_shared)
    } else {
      it.move_on(if_own(earlier.plan.value), if_own(now.plan.value))
    }
  })

  tabs.mark_as_open(now.plan.value)
}

fn if_own(plan: Plan) -> Plan? {
  if is_example(plan) { none } else { plan }
}
