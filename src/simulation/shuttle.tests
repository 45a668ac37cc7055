import ../obstacles { WaterLevel }
import ../rule { Rule }
import ../samples {
  boat, close_pair, first_call, flooded, lone_boat, long_canal, open_canal, party, report_on,
  shuttle, turn_within_a_minute, two_sides,
}
import ../scenario { Pier }

test "boats turn on each side of a closed section, and put their riders ashore" {
  var canal = two_sides
  canal.water_levels[0].level = each(130, 120)
  report = report_on(canal, shuttle)
  call = first_call(report, boat: 0, pier: 1)
  expect (call.arrived_at, call.put_ashore, call.left_at) == (120, 3, 165)
  expect call.heading == :inbound and call.turned_for_water and not call.turned_early

  other = first_call(report, boat: 1, pier: 3)
  expect other.turned_for_water and other.left_at == 150
  expect report.piers[0].waits.mean_journey == 1500.6
}

test "no boat is turned for a bridge that it fits under with its canopy down" {
  var canal = two_sides
  canal.water_levels[0].level = 119
  report = report_on(canal, shuttle)
  expect report.overall.service.water_turns == 0
  expect report.piers[0].waits.mean_journey == 331.2
}

test "without Shuttle, boats wait at the bridge" {
  report = report_on(two_sides)
  expect report.overall.service.water_turns == 0 and report.overall.service.waited_for_water == 0
  expect report.piers[0].waits.mean_journey == 1416.0
}

test "a boat checks the water before each rider boards, and before it casts off" {
  (flood, boarded, left_at) = each((123, 2, 156), (130, 5, 165))
  canal = long_canal([boat(0)], [party(1, 4, 0, 5)], flood)
  call = first_call(report_on(canal, shuttle), boat: 0, pier: 1)
  expect (call.boarded, call.put_ashore, call.left_at) == (boarded, boarded, left_at)
  expect call.heading == :inbound
}

test "a boat that has cast off carries on, and waits at the bridge" {
  report = report_on(long_canal([boat(0)], [party(1, 4, 0, 5)], flood: 131), shuttle)
  call = first_call(report, boat: 0, pier: 1)
  expect call.heading == :outbound and call.left_at == 130
  expect first_call(report, boat: 0, pier: 2).arrived_at == 2060
}

test "a boat doesn't stop for water between turning piers" {
  report = report_on(long_canal([boat(0, :inbound)], [party(4, 0, 0, 1)], flood: 150), shuttle)
  call = first_call(report, boat: 0, pier: 2)
  expect call.heading == :inbound and call.left_at == 232 and call.load == 1
}

const shuttle_apart = Rule { ..shuttle, holding: :keep_headway, min_headway: 60, max_hold: 30 }

test "a boat checks the water in each second that it's held" {
  report = report_on(long_canal([boat(0), boat(20)], flood: 175), shuttle_apart)
  call = first_call(report, boat: 1, pier: 1)
  expect call.held == 5 and call.turned_for_water
  expect call.heading == :inbound and call.left_at == 205
}

test "the limit on a hold covers both sides of a turn for water" {
  // The third boat leaves the pier inbound at 180, so the second has 25 seconds more to be held.
  var canal = long_canal([boat(0), boat(20), boat(100, :inbound)], flood: 175)
  canal.piers = [canal.piers[0], canal.piers[1], Pier { at: 800 }]
  call = first_call(report_on(canal, shuttle_apart), boat: 1, pier: 1)
  expect call.held == 30 and call.turned_for_water and call.left_at == 230
}

test "a boat waits for water at an end, and that isn't a hold" {
  report = report_on(flooded(lone_boat(), [200], start: 0), shuttle)
  call = first_call(report, boat: 0, pier: 0)
  expect (call.waited_for_water, call.held, call.left_at) == (1990, 0, 2006)
  expect not call.turned_for_water and report.piers[0].service.waited_for_water == 1990
}

test "a boat turns at the far end before it looks at the water" {
  canal = flooded(lone_boat(), [1600], start: 400)
  call = first_call(report_on(canal, shuttle), boat: 0, pier: 4)
  expect call.arrived_at == 446 and call.waited_for_water == 2000 - (446 + 10 + 3 + 30)
  expect not call.turned_for_water and call.heading == :inbound and call.left_at == 2000
}

test "a boat between two closed sections waits empty, and carries on when both open" {
  canal = flooded(lone_boat(), [200, 700], start: 100)
  call = first_call(report_on(canal, shuttle), boat: 0, pier: 1)
  expect (call.put_ashore, call.waited_for_water, call.boarded) == (3, 1871, 3)
  expect not call.turned_for_water and call.heading == :outbound and call.left_at == 2006
}

test "a waiting boat turns if only the way behind opens" {
  var canal = flooded(lone_boat(), [200, 700], start: 100)
  canal.bridges[0].clearance = 310
  canal.water_levels.insert(1, WaterLevel { start: 1000, level: 125 })
  call = first_call(report_on(canal, shuttle), boat: 0, pier: 1)
  expect call.waited_for_water == 871 and call.turned_for_water
  expect call.heading == :inbound and call.left_at == 1030
}

test "a boat goes through with a turn for water, even if it falls while riders are getting off" {
  var canal = flooded(lone_boat(), [700], start: 0)
  canal.water_levels[1].start = 127
  call = first_call(report_on(canal, shuttle), boat: 0, pier: 1)
  expect call.turned_for_water and call.left_at == 126 + 3 + 30
}

const shuttle_and_turn = Rule { ..turn_within_a_minute, shuttle: true }

test "only with Shuttle does a closed section behind stop an early turn" {
  canal = flooded(close_pair(), [100], start: 100)
  call = first_call(report_on(canal, shuttle_and_turn), boat: 0, pier: 1)
  expect not call.turned_early and call.heading == :outbound and call.left_at == 126

  before = first_call(report_on(canal, turn_within_a_minute), boat: 0, pier: 1)
  expect before.turned_early and before.left_at == 159
}

test "a turn at a closed section is for water, even if an early turn was due" {
  canal = flooded(close_pair(), [700], start: 0)
  call = first_call(report_on(canal, shuttle_and_turn), boat: 0, pier: 1)
  expect call.turned_for_water and not call.turned_early
}

test "the relief for an early turn can itself be turned for water" {
  report = report_on(flooded(close_pair(), [700], start: 130), shuttle_and_turn)
  expect first_call(report, boat: 0, pier: 1).turned_early
  relief = first_call(report, boat: 1, pier: 1)
  expect relief.turned_for_water and relief.left_at == 180
}

test "a boat that was turned early is turned again if its new way closes" {
  canal = flooded(close_pair(), [100], start: 140)
  call = first_call(report_on(canal, shuttle_and_turn), boat: 0, pier: 1)
  expect call.turned_early and call.turned_for_water and call.put_ashore == 3
  expect call.heading == :outbound and call.left_at == 159 + 30
}

test "a turn for water doesn't end the wait for a relief" {
  var canal = flooded(close_pair(), [700], start: 130, until: 200)
  canal.boats.append([boat(200), boat(230)])
  report = report_on(canal, shuttle_and_turn)
  calls = [0, 1, 2, 3].map(id => first_call(report, boat: id, pier: 1))
  expect calls.map(call => call.turned_early) == [true, false, false, true]
  expect calls.map(call => call.turned_for_water) == [false, true, false, false]
  expect calls[2].heading == :outbound and calls[2].left_at == 326 and calls[2].load == 3
  expect calls[3].heading == :inbound and calls[3].left_at == 380
  expect report.overall.waits.mean_journey == 646.0
}

test "a turn for water doesn't start a wait for a relief" {
  canal = open_canal([boat(0), boat(200), boat(230)], [party(0, 4, 0, 3)])
  report = report_on(flooded(canal, [700], until: 200), shuttle_and_turn)
  calls = [0, 1, 2].map(id => first_call(report, boat: id, pier: 1))
  expect calls[0].turned_for_water and calls[0].put_ashore == 3
  expect calls[1].turned_early and calls[1].heading == :inbound and calls[1].left_at == 350
  expect calls[2].heading == :outbound and calls[2].left_at == 356 and calls[2].load == 3
}

test "no early turn follows a wait for water in the same call" {
  (id, waited, left_at, boarded) = each((0, 1871, 2004, 2), (1, 1850, 2002, 1))
  canal = flooded(close_pair(), [200, 700], start: 100)
  call = first_call(report_on(canal, shuttle_and_turn), boat: id, pier: 1)
  expect (call.waited_for_water, call.left_at, call.boarded) == (waited, left_at, boarded)
  expect call.heading == :outbound and not call.turned_early and not call.turned_for_water
}
