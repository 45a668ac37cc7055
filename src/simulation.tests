// Watches whole runs, and judges them by the scenario as it was given. The cases that are worked by
// hand are beside each part, in simulation/.

import random { Rng }
import ./narrows { Narrow }
import ./random_canals { random_trial }
import ./samples { calls_of }
import ./slow_models {
  Sighting, has_wide_water, is_closed_ahead, is_past_finish, is_too_low, plain_gap_ahead,
  plain_gap_behind, plain_level, way_out,
}
import ./traffic { holds_a_place }

// Two boats that drew level or changed places both touched some wide water on the way.
fn expect_no_passing(canal: Scenario, before: [Position], after: [Position]) {
  for a in 0..before.size {
    for b in 0..a {
      (a0, a1, b0, b1) = (before[a].at, after[a].at, before[b].at, after[b].at)
      if (a0 - b0).sign() * (a1 - b1).sign() > 0 { continue }

      (low, high) = (max(min(a0, a1), min(b0, b1)), min(max(a0, a1), max(b0, b1)))
      expect has_wide_water(canal, low, high)
    }
  }
}

// Two boats with no wide water at or between them head the same way, and keep their distance.
fn expect_single_file(canal: Scenario, boats: [Position]) {
  for id, a in boats {
    for b in boats[..id] {
      (low, high) = (min(a.at, b.at), max(a.at, b.at))
      expect (a.heading == b.heading and high - low >= canal.handling.spacing * 100)
        or has_wide_water(canal, low, high)
    }
  }
}

// Two boats that were in one narrow during the same second went the same way, and ended it apart.
fn expect_turns_taken(canal: Scenario, narrow: Narrow, before: [Position], after: [Position]) {
  var users = List<Position>()
  for id, boat in after {
    (low, high) = (min(before[id].at, boat.at), max(before[id].at, boat.at))
    if high <= narrow.from or narrow.to <= low { continue }
    for other in users {
      expect other.heading == boat.heading
      expect (other.at - boat.at).abs() >= canal.handling.spacing * 100
    }

    users.push(boat)
  }
}

// What one boat did in one second.
data Move {
  now: Int,
  from: Int,
  to: Int,
  // How long its canopy had been down, or coming down, before this second.
  lowered_for: Int,
}

fn expect_no_bridge_strike(canal: Scenario, move: Move) {
  level = plain_level(canal, move.now)
  for bridge in canal.bridges {
    at = bridge.at * 100
    if move.from <= at < move.to or move.to < at <= move.from {
      expect level + canal.canopy.lowered < bridge.clearance
      expect level + canal.canopy.raised < bridge.clearance
        or (move.from == at and move.lowered_for >= canal.canopy.lowering_time)
    }
  }
}

fn expect_no_speeding(canal: Scenario, move: Move) {
  (low, high) = (min(move.from, move.to), max(move.from, move.to))
  expect high - low <= canal.handling.speed
  for mooring in canal.moorings {
    is_beside = low < mooring.to * 100 and mooring.from * 100 < high
    if is_beside and mooring.start <= move.now < mooring.end { expect high - low <= mooring.speed }
  }
}

// Each rider is in exactly one place, just as they first turned up, and no boat is overloaded.
fn Simulation.expect_riders_intact(self) {
  var seen = @journeys.map(journey => if journey.arrived_at is none { 0 } else { 1 })
  for id, vessel in @vessels {
    expect vessel.cabin.riders.size <= @scenario.boats[id].passenger_limit
    for rider in vessel.cabin.riders {
      expect rider == @riders[rider.id] and @journeys[rider.id].aboard_since is not none
      expect @heading(id).distance(vessel.pier, rider.destination) >= 0
      seen[rider.id] += 1
    }
  }

  for platform in @platforms {
    for rider in platform.queue.riders {
      expect rider == @riders[rider.id] and @journeys[rider.id].aboard_since is none
      seen[rider.id] += 1
    }
  }

  for footpath in @footpaths {
    for party in footpath.parties {
      for rider in party.riders {
        expect rider == @riders[rider.id] and @journeys[rider.id].is_walking
        seen[rider.id] += 1
      }
    }
  }

  expect seen.size == @riders.count(rider => rider.started_at < @now)
  expect seen.all(times => times == 1)
}

// A boat that was held in the last second had just seen another leave.
fn Simulation.expect_fair_holds(self, held_before: [Int]) {
  for index, call in @calls {
    if call.held == (held_before.get(index) else 0) { continue }
    expect call.held <= @rule.max_hold
    expect @calls.any(
      ahead => ahead.boat != call.boat
        and (ahead.pier, ahead.heading) == (call.pier, call.heading)
        and ahead.left_at is some(left)
        and @now - 1 - left < @rule.min_headway
    )
  }
}

// Rehearses each early turn that the dispatcher would allow now. If the relief came as late as it
// may, and took riders from the queue, it would get to all who were put ashore before it finished.
fn Simulation.expect_nobody_stranded(self) {
  early_turn = @rule.early_turn else return
  handling = @scenario.handling
  for id, vessel in @vessels {
    if vessel.activity is not :unloading or not @should_turn_early(id) { continue }
    due = @next_due(id, @heading(id)) else panic("a turn has a relief")
    var cabin = copy vessel.cabin, relief = copy @vessels[due.boat].cabin
    var queue = copy @platforms[@platform_of(id)].queue
    cabin.put_ashore(edit queue)

    var clock_ms = (@now + early_turn.relief_within + handling.dock_time) * 1000
    for _ in relief.riders { clock_ms += handling.alight_time }
    while not vessel.cabin.riders.all(rider => relief.riders.has(rider)) {
      expect relief.board(edit queue) is not none
      clock_ms += handling.board_time
    }

    expect not is_past_finish(@scenario.boats[due.boat], clock_ms / 1000)
  }
}

// From each boat's pier, the dispatcher sees what the log and the boats' places say that it should.
fn Simulation.expect_true_gaps(self) {
  boats = List.filled_by(@vessels.size, id => Sighting {
    position: @traffic.position(id),
    pier: @vessels[id].pier,
  })

  for id, vessel in @vessels {
    if vessel.activity is :not_started | :sailing | :tied_up { continue }
    for heading in Heading.all {
      ahead = plain_gap_ahead(@calls, vessel.pier, heading, @now)
      behind = plain_gap_behind(@scenario, @rule, boats, id, heading, @now)
      expect @gaps(id, heading) == Gaps { ahead, behind }
    }
  }
}

// Whether a boat between piers spent the last second standing still with nothing in its way.
fn Simulation.has_idled(self, boat: Size, before: [Position]) -> Bool {
  (at, heading) = (before[boat].at, before[boat].heading)
  if @vessels[boat].activity is not :sailing or @traffic.position(boat).at != at { return false }

  for bridge in @scenario.bridges {
    if bridge.at * 100 == at and is_too_low(@scenario, bridge, @now - 1) { return false }
  }

  for narrow in @traffic.water.narrows {
    if not narrow.has(at) and narrow.entrance(heading) != at { continue }
    for id, other in @traffic.water.boats {
      if id != boat and narrow.overlaps(before[id].at, other.at) { return false }
    }
  }

  true
}

// What to compare a call with, if it wasn't in the log a second ago.
fn just_begun(call: Call, now: Int) -> Call {
  Call { boat: call.boat, pier: call.pier, heading: call.heading, arrived_at: now }
}

// Judges what each boat did at a pier in the last second, by that second's water.
fn Simulation.expect_water_heeded(self, before: [Call]) {
  now = @now - 1
  for index, call in @calls {
    was = before.get(index) else just_begun(call, now)
    if call == was { continue }

    has_turned = call.turned_for_water and not was.turned_for_water
    has_waited = call.waited_for_water > was.waited_for_water
    if not @rule.shuttle {
      expect not has_turned and not has_waited
      continue
    }

    way = way_out(@scenario, call.pier, call.heading, now)
    is_closed_behind = is_closed_ahead(@scenario, call.pier, call.heading.opposite(), now)
    if call.left_at is not none or call.boarded > was.boarded or call.held > was.held {
      expect way == call.heading
    }

    if has_turned { expect way == call.heading and is_closed_behind }
    if has_waited {
      expect way is none and @vessels[call.boat].cabin.riders.is_empty()
    }

    if call.turned_early and not was.turned_early {
      expect way == call.heading and not is_closed_behind
    } else if call.put_ashore > was.put_ashore {
      is_done = is_past_finish(@scenario.boats[call.boat], now) and way != call.heading
      expect has_turned or way is none or is_done
    }
  }
}

// Judges what each boat did in the last second, by its finish.
fn Simulation.expect_finishes_heeded(self, calls: [Call], boats: [Position], places: [Place]) {
  now = @now - 1
  for index, call in @calls {
    was = calls.get(index) else just_begun(call, now)
    if not is_past_finish(@scenario.boats[call.boat], now) {
      expect call.tied_up_at is none
      continue
    }

    (position, aboard) = (@traffic.position(call.boat), @vessels[call.boat].cabin.riders)
    expect aboard.all(rider => places[rider.id] is :boat) and call.boarded == was.boarded
    expect (call.held, call.waited_for_water) == (was.held, was.waited_for_water)
    expect position.heading == boats[call.boat].heading

    at = @scenario.piers[call.pier].at * 100
    could_stay = aboard.is_empty() and has_wide_water(@scenario, at, at)
    if call.left_at != was.left_at { expect call.left_behind == 0 and not could_stay }
    if call.tied_up_at is none { continue }

    expect call.tied_up_at == (was.tied_up_at else now) and call.left_at is none
    expect could_stay and position.at == at and index == @vessels[call.boat].call
    expect not holds_a_place(@traffic, call.boat)
  }
}

// Where a rider is. One who's on foot has the pier that they set off from.
pub type Place = queue(Int) | boat | path(Int) | elsewhere

// Finds everyone by looking in the queues, cabins and footpaths, and not at their journeys.
fn Simulation.places(self) -> List<Place> {
  var places = List.filled(@riders.size, Place.elsewhere)
  for vessel in @vessels {
    for rider in vessel.cabin.riders { mark_found(edit places, rider, :boat) }
  }

  for index, platform in @platforms {
    for rider in platform.queue.riders { mark_found(edit places, rider, :queue(index / 2)) }
    for party in @footpaths[index].parties {
      for rider in party.riders { mark_found(edit places, rider, :path(index / 2)) }
    }
  }

  places
}

fn mark_found(edit places: List<Place>, rider: Rider, place: Place) {
  expect places[rider.id] is :elsewhere
  places[rider.id] = place
}

// Shows where every rider is at the end of each second of a run.
pub fn follow_riders(canal: Scenario, rule: Rule, see: fn([Place])) {
  var run = Simulation(canal, rule)
  for _ in 0..canal.end {
    run.tick()
    see(run.places())
  }
}

// Follows each rider through the last second. `strides` has how far each has gone since a pier.
fn Simulation.expect_true_walks(self, before: [Place], edit strides: List<Int>) {
  (canal, now) = (@scenario, @now - 1)
  for id, place in @places() {
    rider = @riders[id]
    var expected = if rider.started_at == now { Place.queue(rider.origin) } else { before[id] }
    if expected is :path(pier) {
      next = if pier < rider.destination { pier + 1 } else { pier - 1 }
      strides[id] += @rule.walk_speed
      if strides[id] >= (canal.piers[next].at - canal.piers[pier].at).abs() * 100 {
        expected = if next == rider.destination { :elsewhere } else { :queue(next) }
      }
    }

    if expected is :queue(pier)
        and @rule.shuttle
        and @rule.walk_speed > 0
        and is_closed_ahead(canal, pier, rider.heading(), now) {
      expected = :path(pier)
      strides[id] = 0
    }

    // Then the boats act, which does nothing to those on foot.
    match expected {
      :path(_) | :elsewhere => expect place == expected
      :queue(_) => expect place == expected or place == :boat
      :boat => expect place is not :path(_)
    }
  }
}

fn watch(canal: Scenario, rule: Rule) -> List<Call> {
  var run = Simulation(canal, rule)
  var lowered_for = List.filled(canal.boats.size, 0)
  var was_idle = List.filled(canal.boats.size, false)
  var strides = List.filled(run.riders.size, 0)
  for now in 0..canal.end {
    before = copy run.traffic.water.boats
    calls_before = copy run.calls
    places_before = run.places()
    run.tick()

    after = run.traffic.water.boats
    expect_no_passing(canal, before, after)
    expect_single_file(canal, after)
    for narrow in run.traffic.water.narrows { expect_turns_taken(canal, narrow, before, after) }
    for id, vessel in run.vessels {
      move = Move { now, from: before[id].at, to: after[id].at, lowered_for: lowered_for[id] }
      expect_no_bridge_strike(canal, move)
      expect_no_speeding(canal, move)

      // A canopy goes up again as soon as its boat is under way.
      expect move.from == move.to or not vessel.is_canopy_down
      lowered_for[id] = if vessel.is_canopy_down { lowered_for[id] + 1 } else { 0 }
    }

    // A boat may wait for a canopy to come down, or for one second as the turn passes to it.
    is_lowering = lowered_for.any(seconds => 0 < seconds <= canal.canopy.lowering_time)
    for id in 0..after.size {
      is_idle = not is_lowering and run.has_idled(id, before)
      expect not (is_idle and was_idle[id])
      was_idle[id] = is_idle
    }

    run.expect_riders_intact()
    run.expect_fair_holds(calls_before.map(call => call.held))
    run.expect_water_heeded(calls_before)
    run.expect_finishes_heeded(calls_before, before, places_before)
    run.expect_true_walks(places_before, edit strides)
    run.expect_nobody_stranded()
    run.expect_true_gaps()
  }

  run.calls
}

// What many runs came to, so that a test can see that they put each rule to the test.
data Watched { calls: List<Call> = [], empty_departures_after_finish: Int = 0 }

// Watches the canal and the rule that `trial` makes from each seed.
fn watch_each(seeds: Int, trial: fn(Int, edit Rng) -> (Scenario, Rule)) -> Watched {
  var watched = Watched {}
  for seed in 0..seeds {
    var rng = random.new(seed)
    (canal, rule) = trial(seed, edit rng)
    log = watch(canal, rule)
    watched.empty_departures_after_finish += log.count(
      call => call.left_at is some(left)
        and is_past_finish(canal.boats[call.boat], left)
        and call.load == 0
    )
    watched.calls.append(log)
  }

  watched
}

test "the rules hold at every second on random canals" {
  set_time_limit(120s)
  calls = watch_each(1500, (seed, edit rng) => {
    random_trial(edit rng, eager_turns: seed >= 1000)
  }).calls

  expect calls.count(call => call.put_ashore > 0) > 100
  expect calls.count(call => call.held > 0) > 100
  expect calls.count(call => call.left_behind > 0) > 100
}

test "the rules hold at every second on random canals with Shuttle" {
  set_time_limit(120s)
  calls = watch_each(1000, (seed, edit rng) => {
    random_trial(edit rng, shuttle: true, eager_turns: seed >= 500)
  }).calls

  expect calls.count(call => call.turned_for_water and call.put_ashore > 0) > 100
  expect calls.count(call => call.turned_for_water and call.held > 0) > 100
  expect calls.count(call => call.waited_for_water > 0) > 100
  expect calls.count(call => call.turned_early) > 100
}

test "the rules hold at every second on random canals where boats finish" {
  set_time_limit(120s)
  watched = watch_each(1500, (seed, edit rng) => {
    var (canal, rule) =
      random_trial(edit rng, shuttle: seed % 2 == 0, finishes: true, eager_turns: seed >= 750)

    // A random finish seldom comes during a turn, so the first boat's is aimed at one.
    canal.boats[0].finish = 0
    turns = calls_of(canal, 0, rule).filter(call => call.turned_early or call.turned_for_water)
    if turns.first() is some(turn) { canal.boats[0].finish = turn.arrived_at + 1 + rng.below(15) }
    (canal, rule)
  })

  // Empty boats went on from piers in narrows, and others tied up partway through all kinds of
  // call.
  expect watched.empty_departures_after_finish > 100
  last_calls = watched.calls.filter(call => call.tied_up_at is not none)
  expect last_calls.count(call => call.held > 0) > 20
  expect last_calls.count(call => call.put_ashore > 0) > 20
  expect last_calls.count(call => call.waited_for_water > 0) > 20
  expect last_calls.count(call => call.turned_early) > 20
  expect last_calls.count(call => call.turned_for_water) > 20
}

// Runs until `at_least`, and on until every rider has arrived. In the 1,000 seconds after that,
// each boat with no finish calls again, and by then each other has tied up.
fn expect_no_jam(canal: Scenario, rule: Rule, at_least: Int) {
  var run = Simulation(canal, rule)
  while run.now < at_least or run.journeys.any(journey => journey.arrived_at is none) {
    expect run.now < 50_000
    run.tick()
  }

  calls_so_far = run.calls.size
  for _ in 0..1000 { run.tick() }
  for id, planned in canal.boats {
    if planned.finish == 0 {
      expect run.calls[calls_so_far..].any(call => call.boat == id)
    } else {
      expect run.calls.count(call => call.boat == id and call.tied_up_at is not none) == 1
    }
  }
}

test "random canals never jam: every rider arrives, and every boat keeps calling" {
  set_time_limit(120s)
  var rng = random.new(each(0..400))
  (canal, rule) = random_trial(edit rng, shuttle: each(false, true))
  expect_no_jam(canal, rule, at_least: 600)
}

test "boats that finish all tie up, and one that doesn't still gets every rider there" {
  set_time_limit(120s)
  var rng = random.new(each(0..400))
  var (canal, rule) = random_trial(edit rng, shuttle: each(false, true), finishes: true)
  canal.boats[0].finish = 0
  expect_no_jam(canal, rule, at_least: 700)
}
