// Holds boats and turns them back early, by asking the rule about what can be seen from a pier.

part of simulation

fn Simulation.hold_or_depart(edit self, boat: Size) {
  proved require @is_free(boat) and @vessels[boat].activity is :boarding
  proved require not @must_stop_for_water(boat) and not @has_finished(boat)
  spec last = (old @platforms)[(old self).platform_of(boat)].last_departure

  // A boat that's ready leaves, unless another has only just gone this way from this pier.
  claim @vessels[boat].activity is :sailing
    or (last is some(ahead) and ahead.boat != boat and @now - ahead.at < @rule.min_headway)

  // That buys it only a second, which the log counts.
  claim if @vessels[boat].activity is not :sailing {
    @delay_since(old self, boat) == 1000
      and @calls[@vessels[boat].call].held == (old @calls)[@vessels[boat].call].held + 1
  }

  call = @vessels[boat].call
  gaps = @gaps(boat, @heading(boat))
  follows_itself = @platforms[@platform_of(boat)].last_departure?.boat == boat

  // A hold in a narrow would stop every other boat that needs it.
  if is_narrow(@traffic.water.narrows, @traffic.position(boat).at)
      or follows_itself
      or not @rule.should_hold(gaps, @calls[call].held) {
    @depart(boat)
  } else {
    @calls[call].held += 1
    @vessels[boat].busy_until_ms += 1000
  }
}

fn Simulation.should_turn_early(self, boat: Size) -> Bool {
  proved require @vessels[boat].is_at_pier()

  // Another boat is at this pier or bound for it, the same way, with no bridge to stop it. It has
  // room for all of this one's riders, and for everyone in the queue who would be ahead of any. If
  // it came as late as the rule allows, it would still have them all aboard before its finish.
  claim if result {
    aboard = @vessels[boat].cabin.riders
    queue = @platforms[@platform_of(boat)].queue.riders
    ahead = queue.count(waiting => waiting.is_ahead_of_any(aboard))
    handling = @scenario.handling
    @rule.early_turn is some(turn) and any id, other in @vessels {
      finish = @scenario.boats[id].finish
      spare_ms = (finish - @now - turn.relief_within - handling.dock_time) * 1000
        - other.cabin.riders.size * handling.alight_time
        - (ahead + aboard.size) * handling.board_time
      id != boat
        and @can_reach(id, @vessels[boat].pier, @traffic.water.boats[boat].heading)
        and other.pier == @vessels[boat].pier
        and @traffic.water.boats[id].heading == @traffic.water.boats[boat].heading
        and other.cabin.riders.size + ahead + aboard.size <= @scenario.boats[id].passenger_limit
        and (finish == 0 or spare_ms > 0)
    }
  }

  // By the log, no boat at all has left this pier the other way within the rule's gap.
  claim if result {
    @rule.early_turn is some(turn) and every call in @calls {
      if call.pier == @vessels[boat].pier
          and call.heading != @traffic.water.boats[boat].heading
          and call.left_at is some(left) {
        @now - left >= turn.min_gap
      }
    }
  }

  claim not (result and has_finished_by(@scenario, boat, @now))

  // With Shuttle, the sections on both sides are open.
  claim if result and @rule.shuttle {
    every heading: Heading {
      not leads_into_flood(@scenario, @vessels[boat].pier, heading, @now)
    }
  }

  early_turn = @rule.early_turn else return false
  pier = @vessels[boat].pier
  platform = @platform_of(boat)
  if not 0 < pier < @scenario.piers.size - 1 or not @scenario.piers[pier].can_turn { return false }
  if @has_finished(boat) or @platforms[platform].awaits_relief { return false }
  if @is_way_closed(pier, :outbound) or @is_way_closed(pier, :inbound) { return false }

  // A boat with another call to make first might turn back or fill up there.
  next = @next_due(boat, @heading(boat)) else return false
  if @platform_of(next.boat) != platform { return false }

  other_way = @gaps(boat, @heading(boat).opposite())
  early_turn.allows(@vessels[boat].cabin.riders.size, @relief_for(boat, next), other_way)
}

// What the next boat could do for this one's riders, if they were put ashore now.
fn Simulation.relief_for(self, boat: Size, next: Due) -> Relief {
  riders = @vessels[boat].cabin.riders
  ahead = @platforms[@platform_of(boat)].queue.count_ahead_of(riders)
  cabin = @vessels[next.boat].cabin
  (finish, handling) = (@scenario.boats[next.boat].finish, @scenario.handling)
  Relief {
    due_in: next.seconds,
    room: cabin.room() - ahead,
    needs_ms: handling.dock_time * 1000
      + cabin.riders.size * handling.alight_time
      + (ahead + riders.size) * handling.board_time,
    finishes_in: if finish == 0 { none } else { finish - @now },
  }
}

fn Simulation.turn_early(edit self, boat: Size) {
  proved require @vessels[boat].activity is :unloading and not @has_finished(boat)
  proved require not @scenario.is_too_narrow(@traffic.water.boats[boat].at)
  claim @leaves_others_alone(old self, boat)
  claim @heading(boat) != (old self).heading(boat) and @vessels[boat].cabin.riders.is_empty()
  claim @delay_since(old self, boat)
    == @scenario.handling.turn_time * 1000
      + old @vessels[boat].cabin.riders.size * @scenario.handling.alight_time

  // Its riders wait at this pier, for a boat that's going their way.
  claim every rider in old @vessels[boat].cabin.riders {
    @platforms[(old self).platform_of(boat)].queue.count_of(rider) > 0
  }

  @put_ashore(boat)
  @platforms[@platform_of(boat)].awaits_relief = true
  @calls[@vessels[boat].call].turned_early = true
  @turn(boat)
}

// The gaps that a boat would have if it left its pier now, going this way.
fn Simulation.gaps(self, boat: Size, heading: Heading) -> Gaps {
  proved require @vessels[boat].is_at_pier()

  last = @platforms[platform_index(@vessels[boat].pier, heading)].last_departure
  Gaps {
    ahead: last.map(departure => @now - departure.at),
    behind: @next_due(boat, heading)?.seconds,
  }
}
