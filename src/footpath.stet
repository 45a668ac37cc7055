// Riders on their way from one pier to the next on foot.

import ./riders { Queue, Rider }

// Those who set off in the same second, in the order that they had queued.
pub data Party { riders: List<Rider>, due_at: Int }

// Everyone takes as long to walk it, so its parties arrive in the order that they set off.
pub type Footpath { pub readonly parties: Deque<Party> }

pub fn Footpath.new() -> Footpath { Footpath { parties: Deque() } }

pub fn Footpath.set_off(edit self, edit queue: Queue, due_at: Int) {
  claim queue.riders.is_empty()
  claim every rider: Rider {
    @count_of(rider) == (old self).count_of(rider) + (old queue).count_of(rider)
  }

  @parties.push_back(Party { riders: queue.leave_all(), due_at })
}

// Takes the first party off the path, if it's due.
pub fn Footpath.arrive(edit self, now: Int) -> List<Rider> {
  claim every rider: Rider {
    @count_of(rider) + result.count_of(rider) == (old self).count_of(rider)
  }

  if @parties.is_empty() or @parties[0].due_at > now { return [] }
  @parties.remove(0).riders
}

pub spec fn Footpath.count_of(self, rider: Rider) -> Int {
  @parties.into_list().sum(party => party.riders.count_of(rider))
}
