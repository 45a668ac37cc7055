// Turns a finished run into waits and crowding by pier. Times are in seconds, and a mean of
// nothing is 0.

import ./simulation { Call, Simulation }

// About the riders who started at a pier. Each is counted once, and one who hasn't arrived when
// the run ends is counted up to then, so that a rule can't look good by stranding people.
pub data Waits {
  riders: Int,
  delivered: Int,
  still_aboard: Int,
  still_waiting: Int,
  still_walking: Int,
  // Those who ever set off on foot.
  walked: Int,
  // A wait is all the time since a rider's original start that they weren't on a boat.
  mean: F64,
  percentile_95: Int,
  longest: Int,
  // Waiting and riding together.
  mean_journey: F64,
}

// Whether these are the figures for these riders, each timed from their original start.
spec fn Waits.describe(self, run: Simulation, ids: [Int]) -> Bool {
  @riders == ids.size
    and @delivered == ids.count(id => run.journeys.get(id)?.arrived_at is not none)
    and @still_aboard == ids.count(id => run.journeys.get(id)?.aboard_since is not none)
    and @still_walking == ids.count(id => run.journeys.get(id)?.is_walking == true)
    and @walked == ids.count(id => run.journeys.get(id)?.has_walked == true)
    and @delivered + @still_aboard + @still_walking + @still_waiting == @riders
    and (any times: List<Int> {
      is_permutation(times, ids.map(id => run.wait_of(id))) and @sum_up(times)
    })
    and any times: List<Int> {
      times == ids.map(id => run.journey_time_of(id)) and identical(@mean_journey, mean_time(times))
    }
}

spec fn Waits.sum_up(self, sorted: [Int]) -> Bool {
  sorted.is_sorted()
    and identical(@mean, mean_time(sorted))
    and @longest == (sorted.last() else 0)
    and @percentile_95 == (sorted.get((sorted.size * 95 + 99) / 100 - 1) else 0)
}

// About the boats that left a pier, either way.
pub data Crowding {
  departures: Int,
  full_departures: Int,
  // Riders aboard as a share of the boat's limit, from 0 to 1.
  mean_fullness: F64,
  peak_load: Int,
  // A rider counts once for each full boat that left without them.
  left_behind: Int,
}

// About how evenly the boats left a pier, and what was done about it.
pub data Service {
  mean_headway: F64,
  // The headways' standard deviation over their mean: 0 is even, and 1 is boats running in pairs.
  bunching: F64,
  // The calls at which a boat was held, and for how long in all.
  holds: Int,
  time_held: Int,
  early_turns: Int,
  // The calls at which a boat was turned for water, and how long boats waited at piers for it.
  water_turns: Int,
  waited_for_water: Int,
  put_ashore: Int,
}

pub data Summary { waits: Waits, crowding: Crowding, service: Service }

pub data Report {
  overall: Summary,
  // In the same order as the scenario's piers.
  piers: List<Summary>,
  // In order of arrival, for timetables and charts.
  calls: List<Call>,
}

pub fn Report.of(run: Simulation) -> Report {
  claim result.calls == run.calls and result.piers.size == run.scenario.piers.size
  claim result.overall.waits.describe(run, range_list(0, run.journeys.size))
  claim every pier, summary in result.piers {
    summary.waits.describe(run, started_from(run, pier, run.journeys.size))
  }

  var riders_at = run.scenario.piers.map(_ => List<Int>())
  for id in 0..run.journeys.size {
    invariant every pier, ids in riders_at { ids == started_from(run, pier, id) }

    riders_at[run.riders[id].origin].push(id)
  }

  var calls_at = run.scenario.piers.map(_ => List<Call>())
  for call in run.calls { calls_at[call.pier].push(call) }

  Report {
    overall: summarize(run, List.filled_by(run.journeys.size, id => Int(id)), run.calls),
    piers: List.filled_by(calls_at.size, pier => summarize(run, riders_at[pier], calls_at[pier])),
    calls: run.calls,
  }
}

// Which of the first `count` riders started from this pier.
spec fn started_from(run: Simulation, pier: Int, count: Int) -> [Int] {
  range_list(0, count).filter(id => run.riders.get(id) is some(rider) and rider.origin == pier)
}

fn summarize(run: Simulation, rider_ids: [Int], calls: [Call]) -> Summary {
  claim result.waits.describe(run, rider_ids)

  Summary { waits: waits(run, rider_ids), crowding: crowding(run, calls), service: service(calls) }
}

fn waits(run: Simulation, rider_ids: [Int]) -> Waits {
  claim result.describe(run, rider_ids)

  var waited = List<Int>(), journey_times = List<Int>()
  var delivered = 0, still_aboard = 0, still_walking = 0, walked = 0
  for done, id in rider_ids {
    invariant waited == rider_ids[..done].map(each => run.wait_of(each))
    invariant journey_times == rider_ids[..done].map(each => run.journey_time_of(each))
    invariant delivered
      == rider_ids[..done].count(each => run.journeys.get(each)?.arrived_at is not none)
    invariant still_aboard
      == rider_ids[..done].count(each => run.journeys.get(each)?.aboard_since is not none)
    invariant still_walking
      == rider_ids[..done].count(each => run.journeys.get(each)?.is_walking == true)
    invariant walked == rider_ids[..done].count(each => run.journeys.get(each)?.has_walked == true)

    journey = run.journeys[id]
    end = journey.arrived_at else run.now
    elapsed = end - run.riders[id].started_at
    this_ride = if journey.aboard_since is some(since) { end - since } else { 0 }
    journey_times.push(elapsed)
    waited.push(elapsed - journey.time_aboard - this_ride)
    if journey.arrived_at is not none { delivered += 1 }
    if journey.aboard_since is not none { still_aboard += 1 }
    if journey.is_walking { still_walking += 1 }
    if journey.has_walked { walked += 1 }
  }

  waited.sort()
  Waits {
    riders: rider_ids.size,
    delivered,
    still_aboard,
    still_waiting: rider_ids.size - delivered - still_aboard - still_walking,
    still_walking,
    walked,
    mean: mean_time(waited),
    percentile_95: percentile(waited, 95),
    longest: percentile(waited, 100),
    mean_journey: mean_time(journey_times),
  }
}

fn crowding(run: Simulation, calls: [Call]) -> Crowding {
  boats = run.scenario.boats
  departures = calls.filter(call => call.left_at is not none)
  Crowding {
    departures: departures.size,
    full_departures: departures.count(call => call.load == boats[call.boat].passenger_limit),
    mean_fullness: mean(departures, call => fullness(call.load, boats[call.boat].passenger_limit)),
    peak_load: departures.map(call => call.load).max() else 0,
    left_behind: departures.sum(call => call.left_behind),
  }
}

// A boat that takes no passengers is always full.
fn fullness(load: Int, limit: Int) -> F64 {
  if limit == 0 { 1.0 } else { F64(load) / F64(limit) }
}

fn service(calls: [Call]) -> Service {
  headways = calls.filter_map(call => call.headway)
  mean_headway = mean_time(headways)
  deviation = mean(headways, headway => (F64(headway) - mean_headway).powi(2)).sqrt()
  var holds = 0, time_held = 0, early_turns = 0
  var water_turns = 0, waited_for_water = 0, put_ashore = 0
  for call in calls {
    if call.held > 0 { holds += 1 }
    if call.turned_early { early_turns += 1 }
    if call.turned_for_water { water_turns += 1 }
    time_held += call.held
    waited_for_water += call.waited_for_water
    put_ashore += call.put_ashore
  }

  Service {
    mean_headway,
    bunching: if mean_headway > 0.0 { deviation / mean_headway } else { 0.0 },
    holds,
    time_held,
    early_turns,
    water_turns,
    waited_for_water,
    put_ashore,
  }
}

fn mean_time(times: [Int]) -> F64 { mean(times, time => F64(time)) }

fn mean<T>(items: [T], value: fn(T) -> F64) -> F64 {
  var total = 0.0
  for item in items { total += value(item) }
  if items.is_empty() { 0.0 } else { total / F64(items.size) }
}

// The least value that at least this percentage don't exceed.
fn percentile(sorted: [Int], percent: Int) -> Int {
  if sorted.is_empty() { 0 } else { sorted[(sorted.size * percent).ceil_div(100) - 1] }
}
