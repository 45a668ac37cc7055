import ../narrows { PassingPlace }
import ../obstacles { Mooring, WaterLevel }
import ../report { Report }
import ../rule { EarlyTurn, Rule }
import ../riders { Flow }
import ../samples {
  boat, close_pair, first_call, flooded, keep_a_minute, lone_boat, long_canal, open_canal, party,
  report_on, shuttle, turn_within_a_minute,
}
import ../scenario { Boat, Scenario }
import ../simulation { Call }
import ../units { Heading }

const two_parties: List<Flow> = [party(0, 2, 0, 3), party(1, 3, 0, 2)]

test "a finished boat takes those aboard to their pier, and nobody else" {
  report = report_on(open_canal([boat(0, finish: 50)], two_parties))
  call = first_call(report, boat: 0, pier: 1)
  expect (call.left_at, call.boarded, call.load, call.left_behind) == (126, 0, 3, 0)
  expect report.piers[0].waits.delivered == 3 and report.piers[1].waits.still_waiting == 2
}

test "the next boat takes the riders, and has its headway from the finished one" {
  report = report_on(open_canal([boat(0, finish: 50), boat(60)], two_parties))
  call = first_call(report, boat: 1, pier: 1)
  expect (call.left_at, call.boarded, call.headway) == (184, 2, 58)
  next = first_call(report, boat: 1, pier: 2)
  expect (next.arrived_at, next.left_at) == (284, 294)
  expect report.piers[1].waits.mean_journey == 394.0
}

test "boarding stops in the second of the finish" {
  (finish, left_at, load) = each((14, 14, 2), (15, 16, 3))
  calls = report_on(open_canal([boat(0, finish: finish)], [party(0, 1, 0, 5)])).calls
  expect (calls[0].left_at, calls[0].load, calls[0].left_behind) == (left_at, load, 0)
}

test "a full boat leaves nobody behind once it has finished" {
  finish = each(30, 31)
  call = report_on(open_canal([boat(0, finish: finish)], [party(0, 1, 0, 12)])).calls[0]
  expect call.left_at == 30 and call.left_behind == if finish == 30 { 0 } else { 2 }
}

test "a hold ends at the finish" {
  report =
    report_on(open_canal([boat(0), boat(20, finish: 45)], [party(0, 1, 25, 1)]), keep_a_minute)
  call = first_call(report, boat: 1, pier: 0)
  expect call.held == 13 and call.left_at == 45
}

test "a boat is held behind one that has finished" {
  canal = open_canal([boat(0, finish: 11), boat(20)], [party(0, 4, 0, 1)])
  expect first_call(report_on(canal, keep_a_minute), boat: 1, pier: 0).left_at == 12 + 60
}

test "a finished boat isn't due, so it doesn't cut a hold short" {
  (finish, held, left_at) = each((0, 80, 110), (111, 80, 110), (110, 280, 310), (50, 280, 310))
  rule = Rule { shuttle: true, holding: :split_gap, min_headway: 300, max_hold: 300 }
  report = report_on(long_canal([boat(0, finish: finish), boat(20)]), rule)
  call = first_call(report, boat: 1, pier: 0)
  expect (call.held, call.left_at) == (held, left_at)
}

test "a finished boat isn't turned early, and isn't the relief for one that is" {
  usual = report_on(close_pair(), turn_within_a_minute)
  expect first_call(usual, boat: 0, pier: 1).turned_early
  expect usual.piers[0].waits.mean_journey == 476.0

  finish = each(100, 126)
  report = report_on(each(close_pair(finish, 0), close_pair(0, finish)), turn_within_a_minute)
  call = first_call(report, boat: 0, pier: 1)
  expect not call.turned_early and call.heading == :outbound and call.left_at == 126
  expect report.piers[0].waits.mean_journey == 446.0
}

test "riders aren't put ashore for a boat that finishes before it can take them" {
  (first_finish, second_finish) = each((200, 127), (0, 127), (0, 202))
  report = report_on(close_pair(first_finish, second_finish), turn_within_a_minute)
  call = first_call(report, boat: 0, pier: 1)
  expect not call.turned_early and call.heading == :outbound and call.left_at == 126
  expect report.piers[0].waits.delivered == 3 and report.piers[0].waits.mean_journey == 446.0
}

test "a boat that finishes is the relief if it has time" {
  report = report_on(close_pair(0, 203), turn_within_a_minute)
  expect first_call(report, boat: 0, pier: 1).turned_early
  relief = first_call(report, boat: 1, pier: 1)
  expect (relief.left_at, relief.boarded) == (156, 3)
  expect report.piers[0].waits.mean_journey == 476.0
}

test "the relief needs time for its own riders and the queue ahead, but not for those behind" {
  (finish, taken_by, left_at, boarded) = each((207, 0, 132, 3), (208, 1, 164, 6))
  var canal = close_pair(0, finish)
  canal.demand.append([party(1, 4, 0, 2), party(0, 4, 25, 1), party(1, 4, 50, 1)])
  report = report_on(canal, turn_within_a_minute)
  expect first_call(report, boat: 0, pier: 1).turned_early == (finish == 208)
  call = first_call(report, boat: taken_by, pier: 1)
  expect (call.left_at, call.boarded) == (left_at, boarded)
}

test "the relief needs time even if nobody would be put ashore" {
  (finish, left_at) = each((190, 120), (191, 150))
  report = report_on(Scenario { ..close_pair(0, finish), demand: [] }, turn_within_a_minute)
  call = first_call(report, boat: 0, pier: 1)
  expect call.turned_early == (finish == 191) and call.left_at == left_at
}

test "the relief needs all that time even if it's already at the pier" {
  // The first boat decides at 120, and the second docked at 115.
  finish = each(190, 191)
  report = report_on(open_canal([boat(0), boat(5, finish: finish)]), turn_within_a_minute)
  expect first_call(report, boat: 0, pier: 1).turned_early == (finish == 191)
}

test "the relief's time isn't rounded" {
  // The first boat decides at 126, so the reckoning comes to 202.999 or to 203.
  var canal = close_pair(0, 203)
  canal.demand.push(party(0, 4, 25, 1))
  canal.handling.alight_time = each(999, 1000)
  call = first_call(report_on(canal, turn_within_a_minute), boat: 0, pier: 1)
  expect call.turned_early == (canal.handling.alight_time == 999)
}

test "no other boat stands in for a relief that hasn't time" {
  canal = open_canal([boat(0), boat(30, finish: 202), boat(35)], [party(0, 4, 0, 3)])
  expect not first_call(report_on(canal, turn_within_a_minute), boat: 0, pier: 1).turned_early
}

test "a finished boat doesn't fill the gap the other way" {
  finish = each(120, 121)
  canal = open_canal([boat(0), boat(30), boat(0, :inbound, finish: finish)])
  rule = Rule { early_turn: EarlyTurn { relief_within: 60, min_gap: 300, max_put_ashore: 0 } }
  expect first_call(report_on(canal, rule), boat: 0, pier: 1).turned_early == (finish == 120)
}

// The pier and the second at which a boat tied up, in its last call.
fn tie_up_of(report: Report, id: Int) -> (Int, Int?) {
  call = report.calls.last_where(call => call.boat == id) else panic("the boat has started")
  (call.pier, call.tied_up_at)
}

test "a boat ties up as soon as it has unloaded its last riders, and that isn't a departure" {
  report = report_on(open_canal([boat(0, finish: 50)], two_parties))
  expect report.calls.size == 3 and report.overall.crowding.departures == 2
  expect report.calls[2]
    == Call { boat: 0, pier: 2, heading: :outbound, arrived_at: 226, tied_up_at: 239, alighted: 3 }
}

test "a boat ties up where it is, unless someone has boarded" {
  (finish, pier, at) = each((10, 0, 10), (14, 1, 126), (15, 1, 129))
  report = report_on(open_canal([boat(0, finish: finish)], [party(0, 1, 0, 5)]))
  expect tie_up_of(report, 0) == (pier, at)
}

test "a boat that starts and finishes within its docking time ties up when that's over" {
  expect tie_up_of(report_on(open_canal([boat(0), boat(100, finish: 101)])), 1) == (0, 110)
}

test "a boat that has cast off sails on to the next pier" {
  report = report_on(open_canal([boat(0, finish: 11)]))
  expect report.calls[0].left_at == 10 and tie_up_of(report, 0) == (1, 120)
}

test "a boat ties up at an end without turning, unless it has begun to" {
  (finish, at) = each((450, 450), (451, 480))
  report = report_on(open_canal([boat(0, finish: finish)]))
  expect tie_up_of(report, 0) == (4, at) and report.calls[4].heading == :inbound
}

test "an empty boat that's being held ties up at its finish" {
  report = report_on(open_canal([boat(0), boat(20, finish: 45)]), keep_a_minute)
  expect report.calls[1].held == 15 and tie_up_of(report, 1) == (0, 45)

  with_rider = open_canal([boat(0), boat(20, finish: 45)], [party(0, 1, 25, 1)])
  expect tie_up_of(report_on(with_rider, keep_a_minute), 1) == (1, 156)
}

test "a boat ties up in place of an early turn, but goes through with one that it has begun" {
  expect tie_up_of(report_on(close_pair(100, 0), turn_within_a_minute), 0) == (4, 459)
  expect tie_up_of(report_on(close_pair(0, 100), turn_within_a_minute), 1) == (1, 150)

  report = report_on(close_pair(127, 0), turn_within_a_minute)
  call = first_call(report, boat: 0, pier: 1)
  expect call.turned_early and call.heading == :inbound and call.tied_up_at == 159
}

// Two pairs of boats. The first is turned early at the second pier, and moored craft then delay its
// relief until after this finish.
fn with_late_relief(finish: Int) -> Scenario {
  var canal = close_pair(0, finish)
  canal.boats.append([boat(200), boat(230)])
  canal.moorings = [Mooring { from: 400, to: 490, start: 120, end: 220, speed: 30 }]
  canal
}

test "tying up doesn't end the wait for a relief" {
  report = report_on(with_late_relief(finish: 203), turn_within_a_minute)
  calls = [0, 1, 2].map(id => first_call(report, boat: id, pier: 1))
  expect calls[0].turned_early and calls[1].tied_up_at == 244 and not calls[2].turned_early
  expect calls[2].heading == :outbound and calls[2].left_at == 326 and calls[2].load == 3
  expect report.overall.waits.mean_journey == 676.0
}

test "a finished boat ends the wait for a relief by carrying on, though it takes nobody" {
  var canal = with_late_relief(finish: 204)
  canal.demand.push(party(0, 4, 25, 1))
  report = report_on(canal, turn_within_a_minute)
  calls = [0, 1, 2, 3].map(id => first_call(report, boat: id, pier: 1))
  expect calls[0].turned_early
  expect calls[1].heading == :outbound and calls[1].left_at == 245 and calls[1].boarded == 0
  expect calls[2].turned_early and calls[2].heading == :inbound and calls[2].left_at == 350
  expect calls[3].heading == :outbound and calls[3].left_at == 356 and calls[3].load == 3
  expect report.overall.waits.mean_journey == 642.0
}

// The second pier is in a narrow, and the third is wherever this passing place leaves it.
fn with_one_passing_place(boats: [Boat], place: PassingPlace) -> Scenario {
  var canal = Scenario { ..open_canal(boats), passing_places: [place] }
  for edit pier in canal.piers { pier.can_turn = false }
  canal
}

test "an empty boat goes on to the first pier that isn't in a narrow" {
  (from, to, pier, at) = each((1000, 1000, 2, 230), (900, 1000, 2, 230), (900, 999, 4, 450))
  report = report_on(with_one_passing_place([boat(0, finish: 11)], PassingPlace { from, to }))
  expect report.calls[1].left_at == 120 and tie_up_of(report, 0) == (pier, at)
}

test "boats go by one that has tied up at a narrow's mouth, as if it weren't there" {
  place = PassingPlace { from: each(900, 1000), to: each(1000, 1100) }
  others: List<Boat> = [boat(300), boat(320, :inbound), boat(330)]
  report =
    report_on(with_one_passing_place(others + [boat(0, each(Heading.all), finish: 11)], place))
  expect tie_up_of(report, 3) == (2, 230)

  // Only a first headway can tell that it was ever there.
  calls = report.calls.filter(call => call.boat != 3)
  without = report_on(with_one_passing_place(others, place)).calls
  expect calls.map(call => Call { ..call, headway: none })
    == without.map(call => Call { ..call, headway: none })
}

test "a finished boat puts its riders ashore at a closed section, and ties up without turning" {
  var canal = flooded(lone_boat(finish: each(50, 126)), [700])

  // It makes no difference if the water falls while they're getting off.
  canal.water_levels[1].start = each(127, 2000)
  call = first_call(report_on(canal, shuttle), boat: 0, pier: 1)
  expect (call.put_ashore, call.tied_up_at, call.waited_for_water) == (3, 129, 0)
  expect not call.turned_for_water and call.heading == :outbound
}

test "a boat goes through with a turn for water, even if it finishes as riders are getting off" {
  canal = flooded(lone_boat(finish: 127), [700])
  call = first_call(report_on(canal, shuttle), boat: 0, pier: 1)
  expect call.turned_for_water and call.heading == :inbound and call.tied_up_at == 159
}

test "a wait for water ends at the finish" {
  canal = flooded(lone_boat(finish: 500), [200])
  call = first_call(report_on(canal, shuttle), boat: 0, pier: 0)
  expect call.waited_for_water == 490 and call.tied_up_at == 500
}

test "a waiting boat isn't turned if the way behind opens in the second of its finish" {
  var canal = flooded(lone_boat(finish: 1000), [200, 700], start: 100)
  canal.bridges[0].clearance = 310
  canal.water_levels.insert(1, WaterLevel { start: 1000, level: 125 })
  call = first_call(report_on(canal, shuttle), boat: 0, pier: 1)
  expect not call.turned_for_water and call.tied_up_at == 1000
}

test "without Shuttle, a finished boat waits at the bridge with its riders" {
  report = report_on(flooded(lone_boat(finish: 50), [700]))
  expect report.piers[0].waits.delivered == 3 and tie_up_of(report, 0) == (4, 2293)
}
