// The polders that someone has worked on, so that opening one doesn't lose another.
import json { Json }

import ./plan { Plan }

// A browser has about 5 MB for a site, and the largest plan takes some 80 KB.
pub const capacity = 20

// The plan that was used last comes first. Two polders that are alike for now each have a place, so
// that a change to one leaves the other.
pub data Shelf { plans: List<Plan> = [] }
pub Shelf is Json

pub fn Shelf.add(edit self, plan: Plan) {
  claim @plans.first() == plan and @plans.size <= capacity

  // Only the last plan on a full shelf makes room.
  claim every place, earlier in old @plans {
    place >= capacity - 1 or @plans.get(place + 1) == earlier
  }

  @plans.insert(0, plan)
  @plans.truncate(capacity)
}

pub fn Shelf.remove(edit self, plan: Plan) {
  claim every earlier in old @plans { earlier == plan or @plans.has(earlier) }
  claim @plans.size >= old @plans.size - 1

  if @plans.find(plan) is some(place) { _ = @plans.remove(place) }
}

pub fn Shelf.bring_to_front(edit self, plan: Plan) {
  @remove(plan)
  @add(plan)
}
