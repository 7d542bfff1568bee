// The saved list that the page calls Your polders. All tabs share it.
import storage

import ../examples/examples { is_example }
import ../rules/plan { Plan }
import ../rules/shelf { Shelf }
import ../rules/versions { Version }

live saved = storage.slot("shelf", Shelf {})
pub live shelf = @saved.value
pub live is_unreadable = @saved.is_unreadable

pub fn read_again() { @saved.read_again() }

// An example that nobody has changed is no one's own, and needs no place on the list.
pub fn if_own(plan: Plan) -> Plan? {
  if is_example(plan) { none } else { plan }
}

// `was_shared` says that another tab has the earlier plan open too.
pub fn follow_step(earlier: Version, now: Version, was_shared: Bool) {
  (left, opened) = (if_own(earlier.plan.value), if_own(now.plan.value))
  @saved.change(it => {
    if earlier.opening == now.opening {
      it.revise(left, opened, was_shared)
    } else {
      it.move_on(left, opened)
    }
  })
}

// Returns false if the plan needs a place, and there's no room for it.
pub fn put_back(plan: Plan) -> Bool {
  own = if_own(plan) else return true
  @saved.change(it => it.put_back(own))
}
