// The polders that someone has worked on, so that opening one doesn't lose another.
import json { Json }

import ./plan { Plan }

// A browser has about 5 MB for a site, and the largest plan takes some 90 KB.
pub const capacity = 20

// The plan that was used last comes first. Two polders that are alike for now each have a place, so
// that a change to one leaves the other.
pub data Shelf { plans: List<Plan> = [] }
pub Shelf is Json

pub fn Shelf.add(edit self, plan: Plan) {
  claim @plans.first() == plan and @plans.size <= capacity

  // Only the last plan on a full shelf makes room.
  claim every place, earlier in old @plans {
    place >= capacity - 1 or @plans.get(place + 1) == earlier
  }

  @plans.insert(0, plan)
  @plans.truncate(capacity)
}

pub fn Shelf.remove(edit self, plan: Plan) {
  claim every earlier in old @plans { earlier == plan or @plans.has(earlier) }
  claim @plans.size >= old @plans.size - 1

  if @plans.find(plan) is some(place) { _ = @plans.remove(place) }
}

fn Shelf.bring_to_front(edit self, plan: Plan) {
  @remove(plan)
  @add(plan)
}

// Goes from one state of a polder to the next. Either is none if it's an example, which needs no
// place. `is_shared` says that another tab has the earlier one open too.
pub fn Shelf.revise(edit self, earlier: Plan?, later: Plan?, is_shared: Bool) {
  claim if later is some(plan) { @plans.first() == plan }

  // What another tab shows stays, and a polder that's in one tab takes no second place.
  claim if is_shared and earlier is some(plan) { @plans.has(plan) }
  claim if not is_shared and earlier is some(plan) and old @plans.has(plan) {
    @plans.size <= old @plans.size
  }

  // No other plan goes unless it could be named beforehand.
  spec named = (old self).next_to_go(earlier)
  claim every plan in old @plans { @plans.has(plan) or earlier == plan or named.has(plan) }
  claim if (old self).has_room_to_revise(earlier, is_shared) {
    every plan in old @plans { @plans.has(plan) or earlier == plan }
  }

  if earlier is some(plan) {
    spec copies = @plans.count(other => other == plan)
    @remove(plan)
    prove @plans.count(other => other == plan) == max(copies - 1, 0)
    if is_shared { @bring_to_front(plan) }
  }

  if later is some(plan) { @add(plan) }
}

// Returns false if the plan is missing, and there's no room for it.
pub fn Shelf.put_back(edit self, plan: Plan) -> Bool {
  claim result == @plans.has(plan)
  claim result or old @plans.size >= capacity
  claim every earlier in old @plans { @plans.has(earlier) }

  if not @plans.has(plan) and @plans.size < capacity { @add(plan) }
  @plans.has(plan)
}

// Goes from one polder to another. Either is none if it's an example, which needs no place.
pub fn Shelf.move_on(edit self, left: Plan?, opened: Plan?) {
  claim if opened is some(plan) { @plans.first() == plan }

  // No plan goes unless it could be named beforehand.
  spec named = (old self).next_to_go(left)
  claim every earlier in old @plans { @plans.has(earlier) or named.has(earlier) }
  claim if (old self).has_room_to_move_on(left, opened) {
    every earlier in old @plans { @plans.has(earlier) }
  }

  if left is some(plan) { @bring_to_front(plan) }
  if opened is some(plan) { @bring_to_front(plan) }
}

// Whether the open polder can be changed, whatever to, without pushing another off.
pub fn Shelf.has_room_to_revise(self, open: Plan?, is_shared: Bool) -> Bool {
  plan = open else return @plans.size < capacity
  needed = if is_shared { 2 } else { 1 }
  @plans.size + needed - min(needed, @plans.count(other => other == plan)) <= capacity
}

pub fn Shelf.has_room_to_move_on(self, left: Plan?, opened: Plan?) -> Bool {
  @plans.size + @places_needed_by(left) + @places_needed_by(opened) <= capacity
}

fn Shelf.places_needed_by(self, polder: Plan?) -> Int {
  if polder is some(plan) and not @plans.has(plan) { 1 } else { 0 }
}

// The plans that a new polder would push off. The open one keeps a place, even if another tab has
// made it the last or taken it off, so there can be two.
pub fn Shelf.next_to_go(self, open: Plan?) -> List<Plan> {
  var others = copy self, room = capacity - 1
  if open is some(plan) {
    others.remove(plan)
    room -= 1
  }

  others.plans[min(room, others.plans.size)..]
}
