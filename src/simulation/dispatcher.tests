import ../narrows { PassingPlace }
import ../rule { EarlyTurn, Rule }
import ../samples {
  boat, calls_of, keep_a_minute, party, report_on, split_a_minute, turn_back, turn_within_a_minute,
  wide_canal,
}
import ../scenario { Boat, Pier, Scenario }

test "a boat is held until the one ahead is far enough, and riders may board meanwhile" {
  canal = wide_canal([boat(0), boat(20)], [party(0, 1, 40, 1)])
  expect calls_of(canal, 0, keep_a_minute).all(call => call.held == 0)
  call = calls_of(canal, 1, keep_a_minute)[0]
  expect call.left_at == 70 and call.held == 38 and call.boarded == 1
}

test "the limit on a hold starts again at each pier" {
  calls = calls_of(wide_canal([boat(0), boat(20)]), 1, Rule { ..keep_a_minute, max_hold: 25 })
  expect calls[..3].map(call => call.held) == [25, 15, 0]
}

test "boats that are held together leave in the order that they came" {
  canal = wide_canal([boat(9), boat(5), boat(0)])
  expect [2, 1, 0].map(id => calls_of(canal, id, keep_a_minute)[0].left_at) == [10, 70, 130]
}

test "a lone boat isn't held for its own last trip" {
  calls = calls_of(wide_canal([boat(0)]), 0, Rule { ..keep_a_minute, min_headway: 9999 })
  expect calls.size > 5 and calls.all(call => call.held == 0)
}

test "a boat isn't held for one that's going the other way" {
  canal = wide_canal([boat(0), boat(5, :inbound)])
  expect calls_of(canal, each(0, 1), keep_a_minute).all(call => call.held == 0)
}

test "a boat isn't held at a pier in a narrow" {
  var canal = Scenario { ..wide_canal([boat(0), boat(20)]), passing_places: [] }
  canal.piers[1].can_turn = false
  calls = calls_of(canal, 1, Rule { ..keep_a_minute, max_hold: 5 })
  expect calls[..3].map(call => call.held) == [5, 0, 5]
}

test "splitting the gap lets a boat go when it's midway between its neighbors" {
  // At the middle pier the first boat leaves at 160, and the third is due at 230.
  canal = wide_canal([boat(0, limit: 20), boat(60), boat(120)], [party(1, 2, 0, 20)])
  expect calls_of(canal, 1, keep_a_minute)[1].left_at == 220
  expect calls_of(canal, 1, split_a_minute)[1].left_at == 195
}

test "one of a bunch turns back, and the next takes its riders on and doesn't turn too" {
  canal = wide_canal([boat(0), boat(30), boat(50)], [party(0, 2, 0, 3), party(1, 0, 0, 1)])
  turned = calls_of(canal, 0, turn_back)[1]
  expect turned.turned_early and turned.put_ashore == 3 and turned.heading == :inbound
  expect turned.boarded == 1 and turned.left_at == 126 + 3 + 30 + 2

  relief = calls_of(canal, 1, turn_back)
  expect not relief[1].turned_early and relief[1].boarded == 3 and relief[2].alighted == 3
}

test "a boat carries on if no boat with room is close behind, or one is coming the other way" {
  others: List<Boat> = each([], [boat(60)], [boat(30, limit: 2)], [boat(30), boat(40, :inbound)])
  canal = wide_canal([boat(0)] + others, [party(0, 2, 0, 3)])
  expect not calls_of(canal, 0, turn_back)[1].turned_early
}

test "a boat isn't turned back into a gap that its own bunch has only just filled" {
  // They leave the middle pier inbound at 338 and 340. The second is back first, to decide at 590.
  var canal = wide_canal([boat(0, :inbound), boat(20, :inbound)], [party(2, 0, 0, 9)])
  canal.piers[2].at = 2000
  canal.passing_places = [PassingPlace { from: 0, to: 2000 }]
  min_gap = each(500, 251, 250)
  rule = Rule { early_turn: EarlyTurn { relief_within: 30, min_gap, max_put_ashore: 0 } }
  expect calls_of(canal, 1, rule)[3].turned_early == (min_gap == 250)
}

test "the relief needs room beside the riders that it already has" {
  // The first boat has 3 riders, and the second has 4 places.
  already_aboard = each(1, 2)
  demand = [party(0, 2, 0, 3), party(0, 2, 20, already_aboard)]
  canal = wide_canal([boat(0), boat(30, limit: 4)], demand)
  expect calls_of(canal, 0, turn_back)[1].turned_early == (already_aboard == 1)
}

// The first boat brings three riders who started at 5 to a queue at the middle pier.
fn canal_with_queue(queuing: Int, since: Int) -> Scenario {
  wide_canal([boat(10), boat(40)], [party(0, 2, 5, 3), party(1, 2, since, queuing)])
}

test "a boat carries on if the queue ahead of its riders would leave them no room on the relief" {
  (queuing, since) = each((10, 0), (8, 0), (8, 5))
  canal = canal_with_queue(queuing, since)
  expect report_on(canal, turn_within_a_minute).piers[0].waits.mean_journey == 245.0

  calls = calls_of(canal, 0, turn_within_a_minute)
  expect not calls[1].turned_early and calls[1].left_at == 150 and calls[2].arrived_at == 250
}

test "a boat turns if the relief has room for the queue ahead of its riders, whoever is behind" {
  (queuing, since) = each((7, 0), (10, 6))
  canal = canal_with_queue(queuing, since)
  expect calls_of(canal, 0, turn_within_a_minute)[1].put_ashore == 3
  expect calls_of(canal, 1, turn_within_a_minute)[2].arrived_at == 5 + 275
  expect report_on(canal, turn_within_a_minute).piers[0].waits.mean_journey == 275.0
}

test "no queue stops an empty boat from turning" {
  canal = wide_canal([boat(10), boat(40)], [party(1, 2, 0, 20)])
  call = calls_of(canal, 0, turn_within_a_minute)[1]
  expect call.turned_early and call.put_ashore == 0 and call.left_at == 160
}

// The first boat decides at 130. The second lies at a pier 10 seconds short of there from 100
// seconds after its start until 110.
fn turns_for_relief_that_starts(start: Int) -> Bool {
  var canal = wide_canal([boat(0), boat(start)])
  canal.piers.insert(1, Pier { at: 450 })
  calls_of(canal, 0, turn_back)[2].turned_early
}

test "the relief has to be at the pier, or on its way from the one before" {
  expect turns_for_relief_that_starts(each(5, 15))
  expect not turns_for_relief_that_starts(each(25, 35))
}

test "a pier turns another boat back once one has carried on, and not before" {
  any_gap = Rule { early_turn: EarlyTurn { relief_within: 30, min_gap: 0, max_put_ashore: 0 } }
  canal = wide_canal([boat(0), boat(20), boat(40), boat(60)])
  expect [0, 1, 2].map(id => calls_of(canal, id, any_gap)[1].turned_early) == [true, false, true]
}

test "a boat turns early only at a turning pier between the ends" {
  var canal = wide_canal([boat(0), boat(0)])
  for edit pier in canal.piers { pier.can_turn = not pier.can_turn }
  expect calls_of(canal, each(0, 1), turn_back).all(call => not call.turned_early)
}
