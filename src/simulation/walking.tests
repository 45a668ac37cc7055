import ../rule { Rule }
import ../samples { boat, first_call, long_canal, party, report_on, two_sides }
import ../scenario { Scenario }

const walk = Rule { shuttle: true, walk_speed: 125 }

test "riders walk along a closed section, and take a boat on the other side" {
  report = report_on(two_sides, walk)
  waits = report.piers[0].waits
  expect (waits.walked, waits.mean, waits.mean_journey) == (3, 530.0, 705.6)
  expect report.overall.waits.walked == 3

  onward = report.calls.filter(call => call.pier == 3 and call.boarded > 0)
  expect onward.map(call => (call.boat, call.boarded, call.left_at)) == [(1, 3, some(996))]
}

test "riders set off in the second after they're put ashore, and walk on at once" {
  // A run's last second is the one before its end.
  (end, walking) = each((133, 0), (134, 3), (533, 3), (534, 3), (933, 3), (934, 0))
  waits = report_on(Scenario { ..two_sides, end }, walk).piers[0].waits
  expect (waits.still_walking, waits.still_waiting) == (walking, 3 - walking)
}

test "riders who are on foot when the run ends count up to then" {
  waits = report_on(Scenario { ..two_sides, end: 600 }, walk).piers[0].waits
  expect (waits.delivered, waits.still_walking, waits.still_waiting) == (2, 3, 0)
  expect waits.mean_journey == 408.0
}

test "a walk to a rider's own pier ends their journey, and takes whole seconds" {
  (from, to, walk_speed, seconds) =
    each((2, 3, 125, 400.0), (1, 2, 130, 385.0), (2, 1, 130, 385.0), (1, 3, 1_000_000_000, 2.0))
  canal = Scenario { ..two_sides, demand: [party(from, to, 50, 1)] }
  waits = report_on(canal, Rule { ..walk, walk_speed }).piers[from].waits
  expect (waits.delivered, waits.mean, waits.mean_journey) == (1, seconds, seconds)
}

test "walkers carry on if the water falls, and queue ahead of those who started later" {
  var canal = two_sides
  canal.water_levels[1].start = 200
  canal.demand.push(party(2, 3, 400, 10))
  report = report_on(canal, walk)
  call = first_call(report, boat: 0, pier: 2)
  expect (call.arrived_at, call.boarded, call.left_behind, call.left_at) == (515, 10, 3, 545)
  expect report.piers[0].waits.mean_journey == 505.2 and report.piers[2].waits.walked == 0
}

test "walkers queue behind anyone who started in the same second" {
  // All three are at the second pier by 800, and the boat then takes one on each trip.
  demand = [party(3, 0, 0, 1), party(2, 0, 0, 1), party(1, 0, 0, 1)]
  report = report_on(long_canal([boat(800, limit: 1)], demand), walk)
  journeys = report.piers[1..4].map(pier => pier.waits.mean_journey)
  expect journeys[0] < journeys[1] < journeys[2]
}

test "riders don't walk where the way is open, even if no boat is on their side" {
  waits = report_on(long_canal([], [party(0, 4, 0, 1), party(1, 4, 0, 2)]), walk).overall.waits
  expect (waits.walked, waits.still_waiting, waits.delivered) == (2, 3, 0)
}

test "nobody walks without Shuttle, or at a speed of 0" {
  without = report_on(two_sides, Rule { ..walk, shuttle: false })
  expect without == report_on(two_sides) and without.piers[0].waits.mean_journey == 1416.0
  expect without.overall.waits.walked == 0 and without.overall.service.water_turns == 0
  expect report_on(two_sides, Rule { ..walk, walk_speed: 0 }).overall.waits.walked == 0
}
