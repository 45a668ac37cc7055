import ./rule { Rule }
import ./samples { boat, party, turn_back, wide_canal }
import ./scenario { Scenario }

fn report_on(scenario: Scenario, rule: Rule = Rule {}) -> Report {
  var run = Simulation(scenario, rule)
  run.run_to_end()
  Report.of(run)
}

test "a wait counts at the pier where its rider started" {
  // They board at 120, 122 and 124, and arrive at 226.
  report = report_on(wide_canal([boat(0)], [party(1, 2, 20, 3)]))
  expect report.piers[1].waits == Waits {
    riders: 3,
    delivered: 3,
    still_aboard: 0,
    still_waiting: 0,
    mean: 102.0,
    percentile_95: 104,
    longest: 104,
    mean_journey: 206.0,
  }

  expect report.overall.waits == report.piers[1].waits
  expect report.piers[each(0, 2)].waits.riders == 0
}

test "riders who haven't arrived count up to the end, and those yet to start don't count" {
  demand = [party(0, 2, 0, 2), party(0, 2, 50, 7)]
  found = report_on(Scenario { ..wide_canal([boat(0, limit: 1)], demand), end: 50 }).overall.waits
  expect (found.riders, found.delivered, found.still_aboard, found.still_waiting) == (2, 0, 1, 1)
  expect found.mean == (10.0 + 50.0) / 2.0 and found.mean_journey == 50.0
}

test "a rider put ashore is timed from their original start, and boards ahead of later riders" {
  // The rider starts at 4, rides from 10 to 122, takes the second boat's only place at 150, and
  // arrives at 252. Someone else has been at the middle pier since 50.
  canal = wide_canal([boat(0), boat(30, limit: 1)], [party(0, 2, 4, 1), party(1, 2, 50, 1)])
  report = report_on(Scenario { ..canal, end: 300 }, turn_back)
  expect report.piers[1].service.early_turns == 1 and report.piers[1].service.put_ashore == 1
  expect report.piers[0].waits.mean_journey == 252.0 - 4.0
  expect report.piers[0].waits.longest == (10 - 4) + (150 - 122)
  expect report.piers[1].waits.riders == 1 and report.piers[1].waits.still_waiting == 1
}

test "crowding is measured as boats leave" {
  // The boat leaves with 10, then with 5, and is back at 1015, too late to leave again.
  report = report_on(Scenario { ..wide_canal([boat(0)], [party(0, 1, 0, 15)]), end: 1020 })
  expect report.calls[report.calls.size - 1].left_at is none
  expect report.piers[0].crowding == Crowding {
    departures: 2,
    full_departures: 1,
    mean_fullness: 0.75,
    peak_load: 10,
    left_behind: 5,
  }
}

test "bunching is 0 for even boats, and 1 for a pair" {
  // A round trip takes 500 seconds.
  even = report_on(wide_canal([boat(0), boat(250)])).piers[1].service
  expect even.mean_headway == 250.0 and even.bunching == 0.0

  call = Call { boat: 0, pier: 0, heading: :outbound, arrived_at: 0 }
  expect service([0, 500, 0, 500].map(headway => Call { ..call, headway })).bunching == 1.0
}

test "a canal with no boats and no riders reports zeros" {
  overall = report_on(wide_canal([])).overall
  expect overall.waits.mean == 0.0 and overall.waits.longest == 0
  expect overall.crowding.mean_fullness == 0.0 and overall.service.bunching == 0.0
}

expect percentile(List.filled_by(40, i => i + 1), 95) == 38
expect fullness(0, 0) == 1.0
