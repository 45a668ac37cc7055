import ../obstacles { WaterLevel }
import ../random_canals { random_shifts }
import ../report { Report }
import ../rule { EarlyTurn, Rule }
import ../samples { boat, first_call, flooded, lone_boat, long_canal, open_canal, party, report_on }
import ../simulation { Simulation }

test "a break in service isn't a headway" {
  report = report_on(open_canal([0, 60, 1000, 1060].map(start => boat(start, finish: start + 50))))
  headways = report.calls.filter(call => call.pier == 0).map(call => call.headway)
  expect headways == [none, some(60), none, some(60)]
  expect report.overall.service.mean_headway == 60.0 and report.overall.service.bunching == 0.0
}

test "a break takes a whole second in which no boat is running" {
  start = each(121, 122)
  report = report_on(open_canal([boat(0, finish: 50), boat(start, finish: 400)]))
  expect first_call(report, boat: 0, pier: 1).tied_up_at == 120
  call = first_call(report, boat: 1, pier: 0)
  expect call.left_at == start + 10 and call.headway == if start == 121 { some(121) } else { none }
}

test "a boat that waits at a bridge is still running" {
  calls = report_on(flooded(lone_boat(), [700])).calls.filter(call => call.pier == 0)
  expect calls[0].left_at == 16
  expect calls[1].left_at == 2793 and calls[1].headway == 2777
}

test "a hold goes by the departure before a break" {
  rule = Rule { holding: :keep_headway, min_headway: 200, max_hold: 200 }
  report = report_on(open_canal([boat(0, finish: 50), boat(122, finish: 400)]), rule)
  call = first_call(report, boat: 1, pier: 0)
  expect call.held == 78 and call.left_at == 210 and call.headway is none
}

test "an early turn goes by the departure before a break" {
  // The first boat leaves the second pier inbound at 340, and ties up at 450. The next decides
  // there at 620.
  min_gap = each(280, 281)
  rule = Rule { early_turn: EarlyTurn { relief_within: 60, min_gap, max_put_ashore: 0 } }
  report = report_on(open_canal([boat(0, :inbound, finish: 400), boat(500), boat(530)]), rule)
  expect first_call(report, boat: 1, pier: 1).turned_early == (min_gap == 280)
}

test "riders turn up, wait and walk in a break, and the water changes, however long it is" {
  demand = [party(1, 2, 400_000, 3), party(0, 1, 700_000, 2), party(2, 3, 2_000_000, 1)]
  var canal = long_canal([boat(1_000_000, finish: 1_000_050)], demand)
  canal.water_levels = [
    WaterLevel { start: 500_000, level: 130 },
    WaterLevel { start: 600_000, level: 0 },
  ]
  canal.end = 1_000_000_000

  report = report_on(canal, Rule { shuttle: true, walk_speed: 125 })
  expect report.piers[1].waits.walked == 3 and report.piers[1].waits.mean_journey == 100_400.0
  expect report.piers[0].waits.mean_journey == 300_114.0
  expect first_call(report, boat: 0, pier: 1).tied_up_at == 1_000_126
  expect report.piers[2].waits.still_waiting == 1 and report.piers[2].waits.longest == 998_000_000
}

test "a run with breaks gives the report that going through every second would" {
  set_time_limit(120s)
  var walked = 0
  for seed in 0..2000 {
    (canal, rule) = random_shifts(seed)
    var plain = Simulation(canal, rule)
    for _ in 0..canal.end { plain.tick() }
    report = report_on(canal, rule)
    expect report == Report.of(plain)
    walked += report.overall.waits.walked
  }

  expect walked > 1000
}

// Going through every second of even one of these would use up the test's time.
test "breaks of years take no time, before, between and after the boats" {
  set_time_limit(60s)
  for seed in 0..300 {
    var (canal, rule) = random_shifts(seed)
    canal.end = 1_000_000_000
    for edit flow in canal.demand { flow.end *= 1_500_000 }

    // The floods are over before any boat starts, so none has to wait for one.
    for edit reading in canal.water_levels { reading.start *= 500_000 }
    for edit planned in canal.boats {
      delay = 300_000_000 + planned.start * 1_000_000
      planned.finish += delay
      planned.start += delay
    }

    report = report_on(canal, rule)
    expect report.calls.count(call => call.tied_up_at is not none) == canal.boats.size
    expect report.overall.waits.riders == canal.demand.sum(flow => flow.riders)
  }
}
