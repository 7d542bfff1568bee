// The plan that's open, and those that Undo and Redo lead to.
import extra/undo { History }

import ./plan { Plan }

const most_steps_back = 200

// States of one polder have the same `opening`, which tells an edit from a move to another polder.
// The plan is frozen so that a copy of the history shares it.
pub data Version { plan: Frozen<Plan>, opening: Int }

pub type Versions { pub readonly current: Version, history: History<Version> }

pub fn Versions.new(first: Plan) -> Versions {
  Versions {
    current: Version { plan: Frozen.of(first), opening: 0 },
    history: History<Version>.new(max_steps: most_steps_back),
  }
}

pub fn Versions.can_undo(self) -> Bool { @history.can_undo() }
pub fn Versions.can_redo(self) -> Bool { @history.can_redo() }

// Each of these four steps returns false if it has left everything as it was.
pub fn Versions.revise(edit self, revised: Plan) -> Bool { @step_to(revised, @current.opening) }
pub fn Versions.open(edit self, other: Plan) -> Bool { @step_to(other, @current.opening + 1) }
pub fn Versions.undo(edit self) -> Bool { @history.undo(edit @current) }
pub fn Versions.redo(edit self) -> Bool { @history.redo(edit @current) }

fn Versions.step_to(edit self, plan: Plan, opening: Int) -> Bool {
  if plan == @current.plan.value { return false }
  @history.record(replace(edit @current, Version { plan: Frozen.of(plan), opening }))
  true
}

// The other polders that one Undo or Redo would open. A History shows a step only by taking it, so
// each is tried on a copy.
pub fn Versions.polders_one_step_away(self) -> List<Plan> {
  var undone = copy self, redone = copy self
  _ = undone.undo()
  _ = redone.redo()
  [undone.current, redone.current]
    .filter(version => version.opening != @current.opening)
    .map(version => version.plan.value)
}
