// The dispatcher's decisions, as functions of what can be seen from one pier.

import ./units { Count, Seconds, WalkSpeed }

pub type Holding =
  | no_holding
  // Hold until the boat ahead has been gone for the minimum headway.
  | keep_headway
  // The same, but leave sooner once the boat behind is as close as the one ahead.
  | split_gap

// When to take a boat out of a bunch, and send it back to fill a gap the other way.
pub data EarlyTurn {
  // A boat with room for this one's riders, and for the queue ahead of them, has to be due at the
  // pier within this time. If it came that late, it must still have time to take them.
  relief_within: Seconds,
  // The other way, no boat may have left in the last `min_gap`, or be due in the next.
  min_gap: Seconds,
  max_put_ashore: Count,
}

pub data Rule {
  holding: Holding = :no_holding,
  // The boat ahead is too close if it left this pier, going this way, less than this long ago.
  min_headway: Seconds = 0,
  // The longest that a boat is held at one call.
  max_hold: Seconds = 0,
  early_turn: EarlyTurn? = none,
  // Whether boats turn back short of a section that high water has closed.
  shuttle: Bool = false,
  // With `shuttle`, riders walk along a closed section at this speed. With 0, nobody walks.
  walk_speed: WalkSpeed = 0,
}

pub fn Rule.lets_riders_walk(self) -> Bool { @shuttle and @walk_speed > 0 }

// The seconds since a boat last left a pier going one way, and until another could be there.
// Either is none if there's no such boat.
pub data Gaps { ahead: Int?, behind: Int? }

// Whether a boat that's ready to leave, and has been held for `held` seconds, stays one more.
pub fn Rule.should_hold(self, gaps: Gaps, held: Int) -> Bool {
  spec is_too_close = gaps.ahead is some(gap) and gap < @min_headway

  claim if result {
    @holding is not :no_holding and is_too_close and held < @max_hold
  }

  claim if @holding is :keep_headway and is_too_close and held < @max_hold { result }

  ahead = gaps.ahead else return false
  if ahead >= @min_headway or held >= @max_hold { return false }

  match @holding {
    :no_holding => false
    :keep_headway => true
    :split_gap => if gaps.behind is some(behind) { ahead < behind } else { true }
  }
}

// The next boat to call at a pier, which would take on the riders who are put ashore there.
pub data Relief {
  // The seconds until it could be at the pier.
  due_in: Int,
  // Its free places, less one for everyone in the queue who would be ahead of any of those riders.
  room: Int,
  // How long it needs there: to dock, let everyone off, and board those riders and the ones ahead.
  needs_ms: Int,
  // The seconds until its finish, if it has one.
  finishes_in: Int?,
}

pub fn EarlyTurn.allows(self, aboard: Int, relief: Relief, other_way: Gaps) -> Bool {
  if aboard > @max_put_ashore or aboard > relief.room { return false }
  if relief.due_in > @relief_within or not @leaves_time_for(relief) { return false }
  @is_long(other_way.ahead) and @is_long(other_way.behind)
}

// This supposes that the relief comes as late as it may, however soon it's due.
fn EarlyTurn.leaves_time_for(self, relief: Relief) -> Bool {
  finishes_in = relief.finishes_in else return true
  @relief_within * 1000 + relief.needs_ms < finishes_in * 1000
}

fn EarlyTurn.is_long(self, gap: Int?) -> Bool {
  if gap is some(seconds) { seconds >= @min_gap } else { true }
}
