// Slow, plain ways to work out what a run should see. They go by the scenario as it was given, and
// stay apart from the code and the spec functions, so that one slip can't change both.

import ./obstacles { Bridge }
import ./rule { Rule }
import ./scenario { Boat, Scenario }
import ./simulation { Call }
import ./units { Heading }
import ./waterway { Position }

// Whether boats could pass anywhere from one point to another, both included.
pub fn has_wide_water(canal: Scenario, low: Int, high: Int) -> Bool {
  low == canal.piers[0].at * 100
    or high == canal.piers[canal.piers.size - 1].at * 100
    or canal.passing_places.any(place => place.from * 100 <= high and low <= place.to * 100)
}

pub fn is_past_finish(planned: Boat, now: Int) -> Bool {
  planned.finish != 0 and now >= planned.finish
}

pub fn plain_level(canal: Scenario, now: Int) -> Int {
  canal.water_levels.last_where(reading => reading.start <= now)?.level else 0
}

// Whether no boat fits under a bridge, even with its canopy down.
pub fn is_too_low(canal: Scenario, bridge: Bridge, now: Int) -> Bool {
  plain_level(canal, now) + canal.canopy.lowered >= bridge.clearance
}

// Whether a boat could go this far straight ahead with its canopy down.
fn fits_all_along(canal: Scenario, from: Position, distance: Int, now: Int) -> Bool {
  not canal.bridges.any(
    bridge => 0 <= from.distance_to(bridge.at * 100) <= distance and is_too_low(canal, bridge, now)
  )
}

// Whether a bridge that no boat fits under lies between the turning piers on each side of the water
// that's ahead of a pier. Beyond an end there's no section.
pub fn is_closed_ahead(canal: Scenario, pier: Int, heading: Heading, now: Int) -> Bool {
  var low = if heading is :outbound { pier } else { pier - 1 }
  var high = low + 1
  if low < 0 or high == canal.piers.size { return false }
  while low > 0 and not canal.piers[low].can_turn { low -= 1 }
  while high < canal.piers.size - 1 and not canal.piers[high].can_turn { high += 1 }

  canal.bridges.any(
    bridge => canal.piers[low].at < bridge.at < canal.piers[high].at
      and is_too_low(canal, bridge, now)
  )
}

// The way that a shuttling boat would leave a pier, or none if it would wait there for water.
pub fn way_out(canal: Scenario, pier: Int, arriving: Heading, now: Int) -> Heading? {
  if pier == 0 or pier == canal.piers.size - 1 {
    inward = if pier == 0 { Heading.outbound } else { Heading.inbound }
    return if is_closed_ahead(canal, pier, inward, now) { none } else { inward }
  }

  if not canal.piers[pier].can_turn { return arriving }
  [arriving, arriving.opposite()].first_where(way => not is_closed_ahead(canal, pier, way, now))
}

// Where a boat is, and the pier that it's at or sailing to.
pub data Sighting { position: Position, pier: Int }

// How far a boat has to go to call at a pier going one way, found by following it from end to end.
// It's none if a bridge would stop the boat.
fn plain_route(canal: Scenario, boat: Sighting, pier: Int, heading: Heading, now: Int) -> Int? {
  piers = canal.piers
  is_end = pier == 0 or pier == piers.size - 1
  var position = boat.position, gone = 0
  loop {
    ahead = position.distance_to(piers[pier].at * 100)
    has_cast_off = gone + ahead == 0 and boat.pier != pier
    if ahead >= 0 and (is_end or position.heading == heading) and not has_cast_off {
      return if fits_all_along(canal, position, ahead, now) { gone + ahead } else { none }
    }

    end = piers[if position.heading is :outbound { piers.size - 1 } else { 0 }].at * 100
    if not fits_all_along(canal, position, position.distance_to(end), now) { return none }
    gone += position.distance_to(end)
    position = Position { at: end, heading: position.heading.opposite() }
  }
}

// Like `plain_route`, but with Shuttle, and found by following the boat from call to call.
fn plain_shuttle_route(
  canal: Scenario,
  boat: Sighting,
  pier: Int,
  heading: Heading,
  now: Int,
) -> Int? {
  var position = boat.position, next = boat.pier, gone = 0

  // That's enough calls to make every one that it ever would.
  for _ in 0..=2 * canal.piers.size {
    at = canal.piers[next].at * 100
    if not fits_all_along(canal, position, position.distance_to(at), now) { return none }
    gone += position.distance_to(at)
    position = Position { at, heading: try way_out(canal, next, position.heading, now) }
    if (next, position.heading) == (pier, heading) { return gone }
    next += if position.heading is :outbound { 1 } else { -1 }
  }

  none
}

// The seconds until another boat is due at this one's pier, going this way.
pub fn plain_gap_behind(
  canal: Scenario,
  rule: Rule,
  boats: [Sighting],
  boat: Int,
  heading: Heading,
  now: Int,
) -> Int? {
  pier = boats[boat].pier
  var due = List<Int>()
  for other, planned in canal.boats {
    if other == boat or planned.start >= now or is_past_finish(planned, now) { continue }
    route = if rule.shuttle {
      plain_shuttle_route(canal, boats[other], pier, heading, now)
    } else {
      plain_route(canal, boats[other], pier, heading, now)
    }

    if route is some(distance) { due.push(distance.ceil_div(canal.handling.speed)) }
  }

  due.min()
}

// The seconds since the log's latest departure from a pier, going this way.
pub fn plain_gap_ahead(calls: [Call], pier: Int, heading: Heading, now: Int) -> Int? {
  var ahead: Int? = none, latest = 0
  for call in calls {
    if call.pier == pier
        and call.heading == heading
        and call.left_at is some(left)
        and left >= latest {
      latest = left
      ahead = now - left
    }
  }

  ahead
}
