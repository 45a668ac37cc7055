import ../narrows { PassingPlace }
import ../obstacles { Bridge, Canopy, Mooring, WaterLevel }
import ../samples { boat, calls_of, in_long_flood, narrow_canal, wide_canal }
import ../scenario { Pier, Scenario }
import ../units { Heading }

test "a boat waits in a passing place for an oncoming one to clear the narrow" {
  // The inbound boat enters at 60, and crossing takes 90 seconds.
  boats = [boat(0), boat(50, :inbound)]
  expect calls_of(wide_canal(boats), 0)[2].arrived_at == 220
  expect calls_of(narrow_canal(boats), 0)[2].arrived_at == 60 + 90 + 90
}

test "two boats take turns at a narrow that either could cross in one second" {
  // They get there together, and with no delay would reach the other end at 211.
  var canal = wide_canal([boat(0), boat(0, each(Heading.all))])
  canal.piers = [Pier { at: 0 }, Pier { at: 1005 }]
  canal.passing_places = [PassingPlace { from: 0, to: 500 }, PassingPlace { from: 505, to: 1005 }]
  expect [0, 1].map(id => calls_of(canal, id)[1].arrived_at) == [211, 212]
}

test "a boat follows another into a narrow at the scenario's spacing" {
  // They cast off together, and go 5 meters a second.
  var canal = narrow_canal([boat(0), boat(0)])
  canal.handling.spacing = each(20, 100)
  expect calls_of(canal, 0)[1].arrived_at == 110
  expect calls_of(canal, 1)[1].arrived_at == 110 + canal.handling.spacing / 5
}

test "moored craft slow a boat down" {
  var canal = wide_canal([boat(0)])
  canal.moorings = [Mooring { from: 100, to: 200, start: 0, end: 1000, speed: 100 }]
  expect calls_of(canal, 0)[1].arrived_at == 10 + 80 + 100
}

const slow_canopy = Canopy { raised: 250, lowered: 180, lowering_time: 25 }

// The boat reaches the bridge at 50, and with no delay would reach the next pier at 110.
fn arrival_past_bridge(levels: [(Int, Int)]) -> Int? {
  var canal = wide_canal([boat(0)])
  canal.bridges = [Bridge { at: 200, clearance: 300 }]
  canal.canopy = slow_canopy
  canal.water_levels = levels.map(((start, level)) => WaterLevel { start, level })
  calls_of(canal, 0).get(1)?.arrived_at
}

test "a boat stops to lower its canopy only when the water makes a bridge tight" {
  expect arrival_past_bridge([]) == 110
  expect arrival_past_bridge([(0, 60)]) == 110 + 25
}

test "the canopy is lowered again at each tight bridge, and on the way back" {
  var canal = wide_canal([boat(0)])
  canal.bridges = [Bridge { at: 200, clearance: 250 }, Bridge { at: 300, clearance: 250 }]
  canal.canopy = slow_canopy
  calls = calls_of(canal, 0)
  expect calls[1].arrived_at == 110 + 2 * 25 and calls[4].arrived_at == 470 + 4 * 25
}

test "a boat that can't fit under a bridge waits for the water to fall" {
  expect arrival_past_bridge([(0, 130)]) is none
  expect arrival_past_bridge([(0, 130), (400, 60)]) == 400 + 25 + 60

  // Here the water rises while the canopy is coming down.
  expect arrival_past_bridge([(0, 60), (70, 130), (400, 60)]) == 400 + 60
}

test "a boat that a flood stops at a narrow's mouth doesn't keep others out of the narrow" {
  // The second boat reaches the bridge at 30, and waits there for the first, which is out by 200.
  var canal = wide_canal([boat(0, :inbound), boat(0), boat(300, :inbound)])
  canal.piers[1].can_turn = false
  canal.passing_places = [PassingPlace { from: 0, to: 100 }]
  canal.bridges = [Bridge { at: 100, clearance: 300 }]
  canal.canopy = slow_canopy
  canal.water_levels = [WaterLevel { start: each(20, 100), level: 130 }]
  expect calls_of(canal, 2).get(1)?.arrived_at == 410
}

test "boats keep their places at a narrow while a flood stops another boat elsewhere" {
  // The first boat passes the bridge before the flood, and waits from 140 for the second to clear
  // the narrow. The third is stopped at the bridge, and the fourth comes to the other mouth at 150.
  var canal = wide_canal([boat(0, :inbound), boat(100), boat(115, :inbound), boat(120)])
  canal.passing_places = [PassingPlace { from: 0, to: 100 }, PassingPlace { from: 400, to: 1000 }]
  canal = in_long_flood(canal, bridge_at: 900, start: 100)
  expect calls_of(canal, 0)[2].arrived_at == 270
  expect calls_of(canal, 3)[1].arrived_at == 330
}

test "a bridge just beyond the last pier doesn't stop a boat that turns there" {
  bridge = Bridge { at: 1001, clearance: 100 }
  calls = calls_of(Scenario { ..wide_canal([boat(0)]), bridges: [bridge], canopy: slow_canopy }, 0)
  expect calls.get(3)?.arrived_at == 360
}
