import ./random_canals { random_day, random_shifts }
import ./rule { Rule }
import ./samples { boat, party, report_on, turn_back, wide_canal }
import ./scenario { Scenario }
import ./stopwatch { Timing, time_riders }
import ./units { Heading }

test "a wait counts at the pier where its rider started" {
  // They board at 120, 122 and 124, and arrive at 226.
  report = report_on(wide_canal([boat(0)], [party(1, 2, 20, 3)]))
  expect report.piers[1].waits == Waits {
    riders: 3,
    delivered: 3,
    still_aboard: 0,
    still_waiting: 0,
    still_walking: 0,
    walked: 0,
    mean: 102.0,
    percentile_95: 104,
    longest: 104,
    mean_journey: 206.0,
  }

  expect report.overall.waits == report.piers[1].waits
  expect report.piers[each(0, 2)].waits.riders == 0
}

test "riders who haven't arrived count up to the end, and those yet to start don't count" {
  demand = [party(0, 2, 0, 2), party(0, 2, 50, 7)]
  found = report_on(Scenario { ..wide_canal([boat(0, limit: 1)], demand), end: 50 }).overall.waits
  expect (found.riders, found.delivered, found.still_aboard, found.still_waiting) == (2, 0, 1, 1)
  expect found.mean == (10.0 + 50.0) / 2.0 and found.mean_journey == 50.0
}

test "a rider put ashore is timed from their original start, and boards ahead of later riders" {
  // The rider starts at 4, rides from 10 to 122, takes the second boat's only place at 150, and
  // arrives at 252. Someone else has been at the middle pier since 50.
  canal = wide_canal([boat(0), boat(30, limit: 1)], [party(0, 2, 4, 1), party(1, 2, 50, 1)])
  report = report_on(Scenario { ..canal, end: 300 }, turn_back)
  expect report.piers[1].service.early_turns == 1 and report.piers[1].service.put_ashore == 1
  expect report.piers[0].waits.mean_journey == 252.0 - 4.0
  expect report.piers[0].waits.longest == (10 - 4) + (150 - 122)
  expect report.piers[1].waits.riders == 1 and report.piers[1].waits.still_waiting == 1
}

test "crowding is measured as boats leave" {
  // The boat leaves with 10, then with 5, and is back at 1015, too late to leave again.
  report = report_on(Scenario { ..wide_canal([boat(0)], [party(0, 1, 0, 15)]), end: 1020 })
  expect report.calls[report.calls.size - 1].left_at is none
  expect report.piers[0].crowding == Crowding {
    departures: 2,
    full_departures: 1,
    mean_fullness: 0.75,
    peak_load: 10,
    left_behind: 5,
  }
}

test "bunching is 0 for even boats, and 1 for a pair" {
  // A round trip takes 500 seconds.
  even = report_on(wide_canal([boat(0), boat(250)])).piers[1].service
  expect even.mean_headway == 250.0 and even.bunching == 0.0

  call = Call { boat: 0, pier: 0, heading: :outbound, arrived_at: 0 }
  expect service([0, 500, 0, 500].map(headway => Call { ..call, headway })).bunching == 1.0
}

test "a canal with no boats and no riders reports zeros" {
  overall = report_on(wide_canal([])).overall
  expect overall.waits.mean == 0.0 and overall.waits.longest == 0
  expect overall.crowding.mean_fullness == 0.0 and overall.service.bunching == 0.0
}

expect percentile(List.filled_by(40, i => i + 1), 95) == 38
expect fullness(0, 0) == 1.0

// The rest of this file works out each figure a second way, on random canals.

fn expect_mean(found: F64, total: F64, count: Int) {
  if count == 0 { expect found == 0.0 } else { expect (found - total / F64(count)).abs() < 1e-9 }
}

fn expect_waits(found: Waits, timings: [Timing]) {
  expect found.riders == timings.size
  expect found.delivered == timings.count(timing => timing.place is :elsewhere)
  expect found.still_aboard == timings.count(timing => timing.place is :boat)
  expect found.still_waiting == timings.count(timing => timing.place is :queue(_))
  expect found.still_walking == timings.count(timing => timing.place is :path(_))
  expect found.walked == timings.count(timing => timing.seconds_on_foot > 0)

  waited = timings.map(timing => timing.seconds_queued + timing.seconds_on_foot)
  time_aboard = timings.sum(timing => timing.seconds_aboard)
  expect_mean(found.mean, F64(waited.sum()), timings.size)
  expect_mean(found.mean_journey, F64(waited.sum() + time_aboard), timings.size)
  expect found.longest == (waited.max() else 0)

  high = waited.filter(wait => waited.count(other => other <= wait) * 100 >= waited.size * 95)
  expect found.percentile_95 == (high.min() else 0)
}

fn expect_crowding(found: Crowding, canal: Scenario, calls: [Call]) {
  var departures = 0, full = 0, peak = 0, left_behind = 0, shares = 0.0
  for call in calls {
    if call.left_at is none { continue }
    limit = canal.boats[call.boat].passenger_limit
    departures += 1
    if call.load == limit { full += 1 }
    shares += if call.load == limit { 1.0 } else { F64(call.load) / F64(limit) }
    peak = max(peak, call.load)
    left_behind += call.left_behind
  }

  expect (found.departures, found.full_departures) == (departures, full)
  expect (found.peak_load, found.left_behind) == (peak, left_behind)
  expect_mean(found.mean_fullness, shares, departures)
}

fn expect_service(found: Service, calls: [Call]) {
  headways = calls.filter_map(call => call.headway)
  (total, squares) = (headways.sum(), headways.sum(headway => headway * headway))
  expect_mean(found.mean_headway, F64(total), headways.size)

  // This is the variance over the mean squared, kept in whole numbers until the last step.
  expect_mean(found.bunching.powi(2), F64(headways.size * squares - total * total), total * total)
  expect found.holds == calls.size - calls.count(call => call.held == 0)
  expect found.time_held == calls.sum(call => call.held)
  expect found.early_turns == calls.count(call => call.turned_early)
  expect found.water_turns == calls.count(call => call.turned_for_water)
  expect found.waited_for_water == calls.sum(call => call.waited_for_water)
  expect found.put_ashore == calls.sum(call => call.put_ashore)
}

fn expect_summary(found: Summary, canal: Scenario, timings: [Timing], calls: [Call]) {
  expect_waits(found.waits, timings)
  expect_crowding(found.crowding, canal, calls)
  expect_service(found.service, calls)
}

test "a report's figures agree with a stopwatch on each rider, and with its log" (seed: Int) {
  (canal, rule) = random_day(seed, shuttle: each(false, true), finishes: each(false, true))
  report = report_on(canal, rule)
  timings = time_riders(canal, rule)
  expect_summary(report.overall, canal, timings, report.calls)

  expect report.piers.size == canal.piers.size
  for pier, summary in report.piers {
    calls = report.calls.filter(call => call.pier == pier)
    expect_summary(summary, canal, timings.filter(timing => timing.rider.origin == pier), calls)
    expect calls.sum(call => call.alighted)
      == timings.count(timing => timing.rider.destination == pier and timing.came_by_boat())
  }
}

test "each boat's calls go from pier to pier, and account for its load" (seed: Int) {
  (canal, rule) = random_day(seed, shuttle: each(false, true), finishes: each(false, true))
  calls = report_on(canal, rule).calls
  last_pier = canal.piers.size - 1
  for id, planned in canal.boats {
    trip = calls.filter(call => call.boat == id)
    expect trip.first()?.arrived_at == if planned.start < canal.end { planned.start } else { none }

    var heading = planned.heading, load = 0
    var pier = if heading is :outbound { 0 } else { last_pier }
    for call in trip {
      is_at_end = pier == if heading is :outbound { last_pier } else { 0 }
      if is_at_end or call.turned_early { heading = heading.opposite() }
      if call.turned_for_water { heading = heading.opposite() }
      expect (call.pier, call.heading) == (pier, heading)
      if call.turned_early or call.turned_for_water {
        expect canal.piers[pier].can_turn and 0 < pier < last_pier
      }

      // A stop for water also puts ashore anyone who had boarded here.
      through = load - call.alighted
      is_emptied = call.turned_for_water or call.waited_for_water > 0 or call.put_ashore > 0
      if rule.shuttle and is_emptied {
        expect canal.is_turning_pier(pier) and call.put_ashore >= through
      } else {
        expect call.put_ashore == if call.turned_early { through } else { 0 }
      }

      load += call.boarded - call.alighted - call.put_ashore
      expect call.left_at is none or call.load == load
      expect call.left_behind == 0 or load == planned.passenger_limit
      pier += if heading is :outbound { 1 } else { -1 }
    }
  }
}

// Whether a boat was running in each second of a run.
fn seconds_in_service(canal: Scenario, calls: [Call]) -> List<Bool> {
  var is_served = List.filled(canal.end, false)
  for id, planned in canal.boats {
    last = calls.last_where(call => call.boat == id)?.tied_up_at else canal.end - 1
    for second in planned.start..=last { is_served[second] = true }
  }

  is_served
}

// Returns how many departures had no headway because of a break.
fn expect_true_headways(canal: Scenario, rule: Rule) -> Int {
  calls = report_on(canal, rule).calls
  expect calls.map(call => call.arrived_at).is_sorted()

  is_served = seconds_in_service(canal, calls)
  var latest = Map<(Int, Heading), Int>(), after_breaks = 0
  for call in calls.sorted_by(call => call.left_at else canal.end) {
    left = call.left_at else continue
    var headway = latest.get((call.pier, call.heading)).map(before => left - before)
    if headway is some(gap) and is_served[left - gap..left].has(false) {
      headway = none
      after_breaks += 1
    }

    expect call.headway == headway
    latest[(call.pier, call.heading)] = left
  }

  after_breaks
}

test "the log is in order of arrival, and a headway is the gap between departures" (seed: Int) {
  (canal, rule) = random_day(seed, shuttle: each(false, true), finishes: each(false, true))
  _ = expect_true_headways(canal, rule)
}

test "a departure loses its headway just when there has been a break since the one before" {
  set_time_limit(120s)
  var after_breaks = 0
  for seed in 0..1000 {
    (canal, rule) = random_shifts(seed)
    after_breaks += expect_true_headways(canal, rule)
  }

  expect after_breaks > 100
}
