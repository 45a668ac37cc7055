// Keeps boats running on each side of a closed section.

part of simulation

// Whether the section that lies this way from a pier is closed now. None is, without Shuttle.
fn Simulation.is_way_closed(self, pier: Int, heading: Heading) -> Bool {
  claim result == (@rule.shuttle and leads_into_flood(@scenario, pier, heading, @now))

  section = @sections.get(leg_ahead(pier, heading)) else return false
  section.is_closed(@scenario.canopy, level_at(@scenario.water_levels, @now))
}

// Between turning piers a boat carries on, as far as the bridge.
fn Simulation.must_stop_for_water(self, boat: Size) -> Bool {
  pier = @vessels[boat].pier
  @is_way_closed(pier, @heading(boat)) and @scenario.is_turning_pier(pier)
}

// Empties a boat, and turns it if the way behind is open, unless it has finished. One that's empty
// and can't turn waits for a second.
fn Simulation.stop_for_water(edit self, boat: Size) {
  proved require @vessels[boat].activity is :boarding and @must_stop_for_water(boat)
  proved require not @can_tie_up(boat)
  spec aboard = old @vessels[boat].cabin.riders
  spec arriving = old @heading(boat)

  claim @leaves_others_alone(old self, boat)

  // Its riders wait at this pier, and it never turns toward another closed section.
  claim every rider in aboard {
    @platforms[(old self).platform_of(boat)].queue.count_of(rider) > 0
  }

  claim @vessels[boat].cabin.riders.is_empty() and @vessels[boat].activity is :boarding
  claim @heading(boat) == arriving or not @must_stop_for_water(boat)

  // It takes the time to put them ashore and to turn, or else a second if there's nothing to do.
  claim if @heading(boat) == arriving and aboard.is_empty() {
    @delay_since(old self, boat) == 1000
  } else {
    turning = if @heading(boat) == arriving { 0 } else { @scenario.handling.turn_time * 1000 }
    @delay_since(old self, boat) == aboard.size * @scenario.handling.alight_time + turning
  }

  (pier, call) = (@vessels[boat].pier, @vessels[boat].call)
  was_empty = @vessels[boat].cabin.riders.is_empty()
  @put_ashore(boat)
  if @has_finished(boat) { return }

  is_between_ends = 0 < pier < @scenario.piers.size - 1
  if is_between_ends and not @is_way_closed(pier, @heading(boat).opposite()) {
    @calls[call].turned_for_water = true
    @turn(boat)
  } else if was_empty {
    @calls[call].waited_for_water += 1
    @vessels[boat].busy_until_ms += 1000
  }
}

// How far a boat has to go to leave a pier this way, if it's turned for water as it would be now.
// It's none if the boat would never get there. `reach` is the pier's.
fn Simulation.shuttle_distance(
  self,
  boat: Size,
  pier: Int,
  heading: Heading,
  reach: Reach,
) -> Int? {
  proved require @rule.shuttle and boat < @vessels.size
  proved require reach.is_reach_of(@scenario, pier, latest_level(@scenario.water_levels, @now))
  claim (result is not none) == @can_shuttle_to(boat, pier, heading)

  (from, next_call) = (@traffic.position(boat), @vessels[boat].pier)
  goal = Position { at: centimeters(@scenario.piers[pier].at), heading }
  if not reach.from < from.at < reach.to { return none }

  // Only a boat that's already in a closed section goes along it.
  leg = leg_ahead(pier, heading)
  if not reach.first_pier <= leg < reach.last_pier {
    section = try @sections.get(leg)
    is_coming = from.heading == heading and heading.distance(next_call, pier) >= 0
    if not is_coming or not section.first_pier < next_call < section.last_pier { return none }
    return from.distance_to(goal.at)
  }

  // One that has cast off from the last turning pier on its way will stop at the bridge.
  turns_at = if from.heading is :outbound { reach.last_pier } else { reach.first_pier }
  if from.heading.distance(next_call, turns_at) < 0 { return none }

  // One that's coming out of a closed section joins the round trip at its nearer end.
  first = centimeters(@scenario.piers[reach.first_pier].at)
  last = centimeters(@scenario.piers[reach.last_pier].at)
  entry = Position { ..from, at: from.at.clamp(first, last) }
  distance = from.distance_to(entry.at) + entry.distance_round(goal, first, last)
  if distance == 0 and next_call != pier { 2 * (last - first) } else { distance }
}

// Whether a boat that's turned for water where it would be now gets to leave a pier this way.
spec fn Simulation.can_shuttle_to(self, boat: Int, pier: Int, heading: Heading) -> Bool {
  from = @traffic.water.boats.get(boat) else return false
  next_call = @vessels.get(boat)?.pier else return false
  goal = @scenario.piers.get(pier) else return false
  level = latest_level(@scenario.water_levels, @now)
  if not is_clear(@scenario, level, from.at, goal.at * 100) { return false }
  if pier == if heading is :outbound { @scenario.piers.size - 1 } else { 0 } { return false }

  // No boat casts off into a closed section, so this one has to be past the last turning pier.
  if leads_into_flood(@scenario, pier, heading, @now) {
    (low, high) = if heading is :outbound { (next_call, pier) } else { (pier, next_call) }
    return from.heading == heading
      and 0 <= low <= high < @scenario.piers.size
      and every index in low..=high { not ends_section(@scenario, index) }
  }

  // Otherwise it comes round sooner or later, so long as it gets to a turning pier.
  any index, turning in @scenario.piers {
    ends_section(@scenario, index)
      and (if from.heading is :outbound { next_call <= index } else { index <= next_call })
      and is_clear(@scenario, level, from.at, turning.at * 100)
  }
}
