import ./rule { EarlyTurn, Rule }
import ./riders { Flow }
import ./samples { boat, first_call, long_canal, party, report_on }
import ./scenario { Boat, Scenario }

fn open_canal(boats: [Boat], demand: [Flow] = []) -> Scenario {
  Scenario { ..long_canal(boats, demand), bridges: [] }
}

const two_parties: List<Flow> = [party(0, 2, 0, 3), party(1, 3, 0, 2)]

test "a finished boat takes those aboard to their pier, and nobody else" {
  report = report_on(open_canal([boat(0, finish: 50)], two_parties))
  call = first_call(report, boat: 0, pier: 1)
  expect (call.left_at, call.boarded, call.load, call.left_behind) == (126, 0, 3, 0)
  expect report.piers[0].waits.delivered == 3 and report.piers[1].waits.still_waiting == 2
}

test "the next boat takes the riders, and has its headway from the finished one" {
  report = report_on(open_canal([boat(0, finish: 50), boat(60)], two_parties))
  call = first_call(report, boat: 1, pier: 1)
  expect (call.left_at, call.boarded, call.headway) == (184, 2, 58)
  next = first_call(report, boat: 1, pier: 2)
  expect (next.arrived_at, next.left_at) == (284, 294)
  expect report.piers[1].waits.mean_journey == 394.0
}

test "boarding stops in the second of the finish" {
  (finish, left_at, load) = each((14, 14, 2), (15, 16, 3))
  calls = report_on(open_canal([boat(0, finish: finish)], [party(0, 1, 0, 5)])).calls
  expect (calls[0].left_at, calls[0].load, calls[0].left_behind) == (left_at, load, 0)
}

test "a full boat leaves nobody behind once it has finished" {
  finish = each(30, 31)
  call = report_on(open_canal([boat(0, finish: finish)], [party(0, 1, 0, 12)])).calls[0]
  expect call.left_at == 30 and call.left_behind == if finish == 30 { 0 } else { 2 }
}

const keep_a_minute = Rule { holding: :keep_headway, min_headway: 60, max_hold: 60 }

test "a hold ends at the finish" {
  report =
    report_on(open_canal([boat(0), boat(20, finish: 45)], [party(0, 1, 25, 1)]), keep_a_minute)
  call = first_call(report, boat: 1, pier: 0)
  expect call.held == 13 and call.left_at == 45
}

test "a boat is held behind one that has finished" {
  canal = open_canal([boat(0, finish: 11), boat(20)], [party(0, 4, 0, 1)])
  expect first_call(report_on(canal, keep_a_minute), boat: 1, pier: 0).left_at == 12 + 60
}

const turn_early = Rule {
  early_turn: EarlyTurn { relief_within: 60, min_gap: 60, max_put_ashore: 10 },
}

// The first boat decides at 126, with three riders aboard, and the second is ready there at 150.
fn close_pair(first_finish: Int, second_finish: Int) -> Scenario {
  open_canal([boat(0, finish: first_finish), boat(30, finish: second_finish)], [party(0, 4, 0, 3)])
}

test "a finished boat isn't turned early, and isn't the relief for one that is" {
  usual = report_on(close_pair(0, 0), turn_early)
  expect first_call(usual, boat: 0, pier: 1).turned_early
  expect usual.piers[0].waits.mean_journey == 476.0

  finish = each(100, 126)
  report = report_on(each(close_pair(finish, 0), close_pair(0, finish)), turn_early)
  call = first_call(report, boat: 0, pier: 1)
  expect not call.turned_early and call.heading == :outbound and call.left_at == 126
  expect report.piers[0].waits.mean_journey == 446.0
}

test "an early turn doesn't look ahead to the relief's finish" {
  report = report_on(close_pair(0, 127), turn_early)
  expect first_call(report, boat: 0, pier: 1).put_ashore == 3
  expect first_call(report, boat: 1, pier: 1).boarded == 0
}

test "a finished boat doesn't fill the gap the other way" {
  finish = each(120, 121)
  canal = open_canal([boat(0), boat(30), boat(0, :inbound, finish: finish)])
  rule = Rule { early_turn: EarlyTurn { relief_within: 60, min_gap: 300, max_put_ashore: 0 } }
  expect first_call(report_on(canal, rule), boat: 0, pier: 1).turned_early == (finish == 120)
}
