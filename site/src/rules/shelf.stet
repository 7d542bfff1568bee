// The polders that someone has worked on, so that opening one doesn't lose another.
import json { Json }

import ./plan { Plan }

// A browser has about 5 MB for a site, and the largest plan takes some 80 KB.
pub const capacity = 20

// The plan that was used last comes first.
pub data Shelf { plans: List<Plan> = [] }
pub Shelf is Json

pub fn Shelf.put(edit self, plan: Plan) {
  claim @plans.first() == plan and @plans.size <= capacity

  // Only the last plan on a full shelf makes room.
  claim every place, earlier in old @plans { place >= capacity - 1 or @plans.has(earlier) }

  if @plans.find(plan) is some(place) { _ = @plans.remove(place) }
  @plans.insert(0, plan)
  @plans.truncate(capacity)
}

pub fn Shelf.remove(edit self, plan: Plan) {
  claim every earlier in old @plans { earlier == plan or @plans.has(earlier) }

  @plans.retain(other => other != plan)
}
