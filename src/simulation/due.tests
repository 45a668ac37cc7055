import ../narrows { PassingPlace }
import ../rule { EarlyTurn, Rule }
import ../samples {
  boat, calls_of, first_call, in_long_flood, long_canal, party, report_on, shuttle, split_a_minute,
  turn_back, turn_within_a_minute, wide_canal,
}
import ../scenario { Pier }

test "a boat that hasn't started isn't due, so it doesn't cut a hold short" {
  canal = wide_canal([boat(0), boat(20), boat(900)])
  expect calls_of(canal, 1, split_a_minute)[0].left_at == 70
}

test "a boat that has cast off isn't due until it comes round again, even if it hasn't moved" {
  // The first boat casts off from the middle pier at 160, and waits beside it for the third until
  // 230. The second is ready there at 180.
  var canal = wide_canal([boat(0, limit: 20), boat(60), boat(120, :inbound)], [party(1, 2, 0, 20)])
  canal.passing_places = [PassingPlace { from: 0, to: 500 }]
  expect calls_of(canal, 1, split_a_minute)[1].left_at == 220
}

test "of two boats that are due together, the one that's listed first is the relief" {
  (first, second) = each((3, 2), (2, 3))
  canal =
    wide_canal([boat(0), boat(30, limit: first), boat(30, limit: second)], [party(0, 2, 0, 3)])
  expect calls_of(canal, 0, turn_back)[1].turned_early == (first == 3)
}

// The first boat decides at 126, with three riders aboard.
const pair_on_wide_canal = wide_canal([boat(0), boat(30)], [party(0, 2, 0, 3)])

test "riders aren't put ashore for a boat that a flood has stopped" {
  canal = in_long_flood(pair_on_wide_canal, bridge_at: 400, start: 105, level: each(130, 120))
  expect report_on(canal, turn_within_a_minute).piers[0].waits.mean_journey == 226.0
  expect not calls_of(canal, 0, turn_within_a_minute)[1].turned_early
}

test "a relief is still due if it only has to lower its canopy" {
  canal = in_long_flood(pair_on_wide_canal, bridge_at: 400, start: 105, level: 119)
  expect calls_of(canal, 0, turn_within_a_minute)[1].turned_early
  expect report_on(canal, turn_within_a_minute).piers[0].waits.mean_journey == 276.0
}

test "a turn goes by the water level in its own second, with no forecast" {
  start = each(126, 127)
  canal = in_long_flood(pair_on_wide_canal, bridge_at: 450, start: start)
  expect calls_of(canal, 0, turn_within_a_minute)[1].turned_early == (start == 127)
}

test "a boat that a flood has stopped doesn't fill the gap the other way" {
  canal =
    in_long_flood(wide_canal([boat(0), boat(30), boat(0, :inbound)]), bridge_at: 600, start: 0)
  call = calls_of(canal, 0, turn_within_a_minute)[1]
  expect call.turned_early and call.left_at == 150
}

test "a boat that a flood has stopped doesn't cut a hold short" {
  canal = in_long_flood(wide_canal([boat(0), boat(20), boat(40)]), bridge_at: 400, start: 125)
  call = calls_of(canal, 1, Rule { ..split_a_minute, max_hold: 100 })[1]
  expect call.left_at == 180 and call.held == 30
}

test "only a bridge on a boat's way stops it being due, even on a way that goes round an end" {
  // The third boat is 150 meters past the middle pier as the first decides, and is due back from
  // the far end in 170 seconds.
  rule = Rule { early_turn: EarlyTurn { relief_within: 10, min_gap: 200, max_put_ashore: 0 } }
  at = each(400, 600, 900, 1001)
  canal = in_long_flood(wide_canal([boat(30), boat(50), boat(0)]), bridge_at: at, start: 150)
  expect calls_of(canal, 0, rule)[1].turned_early == (500 < at < 1000)
}

const shuttle_and_split = Rule { ..shuttle, holding: :split_gap, min_headway: 300, max_hold: 300 }

test "a boat is due back by way of the pier where it would be turned for water" {
  report = report_on(long_canal([boat(0), boat(20)]), shuttle_and_split)
  call = first_call(report, boat: 1, pier: 0)
  expect call.held == 80 and call.left_at == 110
}

test "a boat that has cast off toward a flooded bridge isn't due back" {
  // The first boat leaves at 120, and the second is held at the first pier from 130.
  flood = each(120, 121)
  report = report_on(long_canal([boat(0), boat(120)], flood: flood), shuttle_and_split)
  expect first_call(report, boat: 1, pier: 0).held == if flood == 120 { 0 } else { 180 }
}

test "a boat that's waiting for water isn't due, even at a pier short of the bridge" {
  // The first two boats cast off at 10 and 45, and the third waits at the end from 55. The second
  // is ready at the next pier at 75, when the third is 20 seconds away.
  var canal = long_canal([boat(0), boat(0), boat(45)], flood: 55)
  canal.piers[1] = Pier { at: 100 }
  report = report_on(canal, Rule { ..shuttle_and_split, max_hold: 40 })
  expect first_call(report, boat: 2, pier: 0).waited_for_water == 2000 - 55
  call = first_call(report, boat: 1, pier: 1)
  expect call.arrived_at == 65 and call.held == 40
}
