// Turns a finished run into waits and crowding by pier. Times are in seconds, and a mean of
// nothing is 0.

import ./simulation { Call, Simulation }

// About the riders who started at a pier. Each is counted once, and one who hasn't arrived when
// the run ends is counted up to then, so that a rule can't look good by stranding people.
pub data Waits {
  riders: Int,
  delivered: Int,
  still_aboard: Int,
  still_waiting: Int,
  // A wait is all the time since a rider's original start that they weren't on a boat.
  mean: F64,
  percentile_95: Int,
  longest: Int,
  // Waiting and riding together.
  mean_journey: F64,
}

// About the boats that left a pier, either way.
pub data Crowding {
  departures: Int,
  full_departures: Int,
  // Riders aboard as a share of the boat's limit, from 0 to 1.
  mean_fullness: F64,
  peak_load: Int,
  // A rider counts once for each full boat that left without them.
  left_behind: Int,
}

// About how evenly the boats left a pier, and what was done about it.
pub data Service {
  mean_headway: F64,
  // The headways' standard deviation over their mean: 0 is even, and 1 is boats running in pairs.
  bunching: F64,
  // The calls at which a boat was held, and for how long in all.
  holds: Int,
  time_held: Int,
  early_turns: Int,
  put_ashore: Int,
}

pub data Summary { waits: Waits, crowding: Crowding, service: Service }

pub data Report {
  overall: Summary,
  // In the same order as the scenario's piers.
  piers: List<Summary>,
  // In order of arrival, for timetables and charts.
  calls: List<Call>,
}

pub fn Report.of(run: Simulation) -> Report {
  var riders_at = run.scenario.piers.map(_ => List<Int>())
  for id in 0..run.journeys.size { riders_at[run.riders[id].origin].push(id) }
  var calls_at = run.scenario.piers.map(_ => List<Call>())
  for call in run.calls { calls_at[call.pier].push(call) }

  Report {
    overall: summarize(run, List.filled_by(run.journeys.size, id => Int(id)), run.calls),
    piers: List.filled_by(calls_at.size, pier => summarize(run, riders_at[pier], calls_at[pier])),
    calls: run.calls,
  }
}

fn summarize(run: Simulation, rider_ids: [Int], calls: [Call]) -> Summary {
  Summary { waits: waits(run, rider_ids), crowding: crowding(run, calls), service: service(calls) }
}

fn waits(run: Simulation, rider_ids: [Int]) -> Waits {
  var waited = List<Int>(), journey_times = List<Int>()
  for id in rider_ids {
    journey = run.journeys[id]
    end = journey.arrived_at else run.now
    elapsed = end - run.riders[id].started_at
    this_ride = if journey.aboard_since is some(since) { end - since } else { 0 }
    journey_times.push(elapsed)
    waited.push(elapsed - journey.time_aboard - this_ride)
  }

  waited.sort()
  delivered = rider_ids.count(id => run.journeys[id].arrived_at is not none)
  still_aboard = rider_ids.count(id => run.journeys[id].aboard_since is not none)
  Waits {
    riders: rider_ids.size,
    delivered,
    still_aboard,
    still_waiting: rider_ids.size - delivered - still_aboard,
    mean: mean(waited, wait => F64(wait)),
    percentile_95: percentile(waited, 95),
    longest: percentile(waited, 100),
    mean_journey: mean(journey_times, time => F64(time)),
  }
}

fn crowding(run: Simulation, calls: [Call]) -> Crowding {
  boats = run.scenario.boats
  departures = calls.filter(call => call.left_at is not none)
  Crowding {
    departures: departures.size,
    full_departures: departures.count(call => call.load == boats[call.boat].passenger_limit),
    mean_fullness: mean(departures, call => fullness(call.load, boats[call.boat].passenger_limit)),
    peak_load: departures.map(call => call.load).max() else 0,
    left_behind: departures.sum(call => call.left_behind),
  }
}

// A boat that takes no passengers is always full.
fn fullness(load: Int, limit: Int) -> F64 {
  if limit == 0 { 1.0 } else { F64(load) / F64(limit) }
}

fn service(calls: [Call]) -> Service {
  headways = calls.filter_map(call => call.headway)
  mean_headway = mean(headways, headway => F64(headway))
  deviation = mean(headways, headway => (F64(headway) - mean_headway).powi(2)).sqrt()
  Service {
    mean_headway,
    bunching: if mean_headway > 0.0 { deviation / mean_headway } else { 0.0 },
    holds: calls.count(call => call.held > 0),
    time_held: calls.sum(call => call.held),
    early_turns: calls.count(call => call.turned_early),
    put_ashore: calls.sum(call => call.put_ashore),
  }
}

fn mean<T>(items: [T], value: fn(T) -> F64) -> F64 {
  var total = 0.0
  for item in items { total += value(item) }
  if items.is_empty() { 0.0 } else { total / F64(items.size) }
}

// The least value that at least this percentage don't exceed.
fn percentile(sorted: [Int], percent: Int) -> Int {
  if sorted.is_empty() { 0 } else { sorted[(sorted.size * percent).ceil_div(100) - 1] }
}
