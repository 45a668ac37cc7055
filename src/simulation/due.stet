// Reckons when the next boat is due at a pier, with and without Shuttle.

part of simulation

type Due { boat: Size, seconds: Int }

// The next other boat in service to reach this one's pier going this way, and its time at full
// speed. One that a bridge would stop, as the water is now, doesn't count.
fn Simulation.next_due(self, boat: Size, heading: Heading) -> Due? {
  proved require @vessels[boat].is_at_pier()
  spec goal = @vessels[boat].pier

  claim if result is some(due) {
    due.boat != boat and @can_reach(due.boat, goal, heading)
  } else {
    every other in 0..@vessels.size { other == boat or not @can_reach(other, goal, heading) }
  }

  pier = @vessels[boat].pier
  here = Position { at: @traffic.position(boat).at, heading }
  level = level_at(@scenario.water_levels, @now)
  blocked_at = @distance_from_blockage(here, level)
  reach = if @rule.shuttle { some(find_reach(@scenario, pier, level)) } else { none }

  var next: Due? = none
  for done, other in @running {
    invariant if next is some(due) {
      due.boat != boat and @can_reach(due.boat, pier, heading)
    } else {
      every id in @running[..done] { id == boat or not @can_reach(id, pier, heading) }
    }

    if other == boat or @vessels[other].activity is :not_started or @has_finished(other) {
      continue
    }

    proof passes_nearer_bridges(self, other, pier, here)
    way = match reach {
      some(water) => @shuttle_distance(other, pier, heading, water)
      none => @through_distance(other, pier, here, blocked_at)
    }

    distance = way else continue
    seconds = distance.ceil_div(@scenario.handling.speed)
    if next is some(nearest) and (nearest.seconds, nearest.boat) < (seconds, other) { continue }
    next = Due { boat: other, seconds }
  }

  next
}

// How far a boat has to go to a pier, if it turns only at the canal's ends. It's none if it would
// come to a blockage first.
fn Simulation.through_distance(
  self,
  boat: Size,
  pier: Int,
  here: Position,
  blocked_at: Int?,
) -> Int? {
  var distance = @scenario.sailing_distance(@traffic.position(boat), here)

  // One that has cast off from here, even if it hasn't moved yet, has the whole way to go.
  if distance == 0 and @vessels[boat].pier != pier { distance = @scenario.round_trip() }
  if blocked_at is some(bridge) and distance >= bridge { none } else { distance }
}

// How far boats sail to get here from the last bridge on their way that they can't fit under.
fn Simulation.distance_from_blockage(self, here: Position, level: WaterHeight) -> Int? {
  claim every bridge in @scenario.bridges {
    if @is_blocked_by(bridge, level) {
      result is some(least) and least <= @distance_from(bridge, here)
    }
  }

  claim if result is some(least) {
    any bridge in @scenario.bridges {
      @is_blocked_by(bridge, level) and least == @distance_from(bridge, here)
    }
  }

  blocking = @scenario.bridges.filter(bridge => @is_blocked_by(bridge, level))
  blocking.map(bridge => @distance_from(bridge, here)).min()
}

// A bridge beyond the canal's ends is in no boat's way.
fn Simulation.is_blocked_by(self, bridge: Bridge, level: WaterHeight) -> Bool {
  @scenario.first_end() < centimeters(bridge.at) < @scenario.last_end()
    and bridge.headroom(@scenario.canopy, level) is :blocked
}

// A round trip passes a bridge twice. This is from the later time.
fn Simulation.distance_from(self, bridge: Bridge, here: Position) -> Int {
  at = centimeters(bridge.at)
  min(
    @scenario.sailing_distance(Position { at, heading: :outbound }, here),
    @scenario.sailing_distance(Position { at, heading: :inbound }, here),
  )
}

// How far a boat has to go to leave a pier this way, if it's turned for water as it would be now.
// It's none if the boat would never get there. `reach` is the pier's.
fn Simulation.shuttle_distance(
  self,
  boat: Size,
  pier: Int,
  heading: Heading,
  reach: Reach,
) -> Int? {
  proved require @rule.shuttle and boat < @vessels.size
  proved require reach.is_reach_of(@scenario, pier, latest_level(@scenario.water_levels, @now))
  claim (result is not none) == @can_shuttle_to(boat, pier, heading)

  (from, next_call) = (@traffic.position(boat), @vessels[boat].pier)
  goal = Position { at: centimeters(@scenario.piers[pier].at), heading }
  if not reach.from < from.at < reach.to { return none }

  // Only a boat that's already in a closed section goes along it.
  leg = leg_ahead(pier, heading)
  if not reach.first_pier <= leg < reach.last_pier {
    section = try @sections.get(leg)
    is_coming = from.heading == heading and heading.distance(next_call, pier) >= 0
    if not is_coming or not section.first_pier < next_call < section.last_pier { return none }
    return from.distance_to(goal.at)
  }

  // One that has cast off from the last turning pier on its way will stop at the bridge.
  turns_at = if from.heading is :outbound { reach.last_pier } else { reach.first_pier }
  if from.heading.distance(next_call, turns_at) < 0 { return none }

  // One that's coming out of a closed section joins the round trip at its nearer end.
  first = centimeters(@scenario.piers[reach.first_pier].at)
  last = centimeters(@scenario.piers[reach.last_pier].at)
  entry = Position { ..from, at: from.at.clamp(first, last) }
  distance = from.distance_to(entry.at) + entry.distance_round(goal, first, last)
  if distance == 0 and next_call != pier { 2 * (last - first) } else { distance }
}

// Whether a boat is in service, and with its canopy down would now fit under every bridge that it
// has to pass to call at a pier going this way. With Shuttle, its way depends on the water too.
spec fn Simulation.can_reach(self, boat: Int, pier: Int, heading: Heading) -> Bool {
  vessel = @vessels.get(boat) else return false
  top = latest_level(@scenario.water_levels, @now) + @scenario.canopy.lowered
  if vessel.activity is :not_started or has_finished_by(@scenario, boat, @now) { return false }
  if @rule.shuttle { return @can_shuttle_to(boat, pier, heading) }
  every bridge in @scenario.bridges {
    if @has_to_pass(boat, bridge.at * 100, pier, heading) { top < bridge.clearance }
  }
}

// Whether a point is on a boat's way to that call, or is where the boat has stopped.
spec fn Simulation.has_to_pass(self, boat: Int, at: Int, pier: Int, heading: Heading) -> Bool {
  from = @traffic.water.boats.get(boat) else return true
  if not 0 <= pier < @scenario.piers.size { return true }
  goal = @scenario.piers[pier].at * 100
  (first, last) = (@scenario.piers[0].at * 100, @scenario.piers[@scenario.piers.size - 1].at * 100)
  if not first < at < last { return false }

  // It's there already, unless it has cast off. An end pier's call serves both ways.
  if from.at == goal and (from.heading == heading or goal == first or goal == last) {
    return @vessels[boat].pier != pier
  }

  // One that's going the other way turns at the end, and one that has gone by turns at both.
  is_ahead = if from.heading is :outbound { from.at <= at } else { at <= from.at }
  is_short_of_pier = if heading is :outbound { at < goal } else { goal < at }
  has_gone_by = if heading is :outbound { goal < from.at } else { from.at < goal }
  if from.heading != heading { return is_ahead or is_short_of_pier }
  has_gone_by or (is_ahead and is_short_of_pier)
}

// Whether a boat that's turned for water where it would be now gets to leave a pier this way.
spec fn Simulation.can_shuttle_to(self, boat: Int, pier: Int, heading: Heading) -> Bool {
  from = @traffic.water.boats.get(boat) else return false
  next_call = @vessels.get(boat)?.pier else return false
  goal = @scenario.piers.get(pier) else return false
  level = latest_level(@scenario.water_levels, @now)
  if not is_clear(@scenario, level, from.at, goal.at * 100) { return false }
  if pier == if heading is :outbound { @scenario.piers.size - 1 } else { 0 } { return false }

  // No boat casts off into a closed section, so this one has to be past the last turning pier.
  if leads_into_flood(@scenario, pier, heading, @now) {
    (low, high) = if heading is :outbound { (next_call, pier) } else { (pier, next_call) }
    return from.heading == heading
      and 0 <= low <= high < @scenario.piers.size
      and every index in low..=high { not ends_section(@scenario, index) }
  }

  // Otherwise it comes round sooner or later, so long as it gets to a turning pier.
  any index, turning in @scenario.piers {
    ends_section(@scenario, index)
      and (if from.heading is :outbound { next_call <= index } else { index <= next_call })
      and is_clear(@scenario, level, from.at, turning.at * 100)
  }
}
