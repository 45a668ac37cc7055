// Small canals with round numbers, whose times can be worked out by hand.

import ./narrows { PassingPlace }
import ./obstacles { Bridge, Canopy, WaterLevel }
import ./report { Report }
import ./riders { Flow }
import ./rule { EarlyTurn, Rule }
import ./scenario { Boat, Handling, Pier, Scenario }
import ./simulation { Call, Simulation }
import ./units { Count, Heading, Meters, Seconds, WaterHeight }

pub fn boat(
  start: Seconds,
  heading: Heading = :outbound,
  limit: Count = 10,
  finish: Seconds = 0,
) -> Boat {
  Boat { start, heading, passenger_limit: limit, finish }
}

// Riders who all turn up at once.
pub fn party(origin: Int, destination: Int, at: Seconds, riders: Count) -> Flow {
  Flow { origin, destination, start: at, end: at, riders }
}

// Three piers, 100 seconds apart, with room to pass everywhere.
pub fn wide_canal(boats: [Boat], demand: [Flow] = []) -> Scenario {
  Scenario {
    piers: [Pier { at: 0 }, Pier { at: 500, can_turn: true }, Pier { at: 1000 }],
    passing_places: [PassingPlace { from: 0, to: 1000 }],
    boats,
    handling: Handling {
      speed: 500,
      spacing: 20,
      dock_time: 10,
      board_time: 2000,
      alight_time: 1000,
      turn_time: 30,
    },
    demand,
    end: 1000,
  }
}

// The same, with a passing place only at the middle pier.
pub fn narrow_canal(boats: [Boat], demand: [Flow] = []) -> Scenario {
  Scenario { ..wide_canal(boats, demand), passing_places: [PassingPlace { from: 450, to: 550 }] }
}

// Gives a canal a bridge at each of these places, and high water for a time. A boat has to lower
// its canopy from a level of 50, and doesn't fit from 120.
pub fn flooded(
  canal: Scenario,
  bridges_at: [Meters],
  start: Seconds = 0,
  until: Seconds = 2000,
  level: WaterHeight = 130,
) -> Scenario {
  Scenario {
    ..canal,
    bridges: bridges_at.map(at => Bridge { at, clearance: 300 }),
    water_levels: [WaterLevel { start, level }, WaterLevel { start: until, level: 0 }],
    canopy: Canopy { raised: 250, lowered: 180, lowering_time: 20 },
  }
}

// A canal with one bridge and high water from `start` until 7200, in a run that outlasts that.
pub fn in_long_flood(
  canal: Scenario,
  bridge_at: Meters,
  start: Seconds,
  level: WaterHeight = 130,
) -> Scenario {
  flooded(Scenario { ..canal, end: 8000 }, [bridge_at], start: start, until: 7200, level: level)
}

// Five piers, 100 seconds apart, where boats can turn at all but the middle one. From `flood` until
// 2000, no boat fits under a bridge between the second and the third.
pub fn long_canal(boats: [Boat], demand: [Flow] = [], flood: Seconds = 0) -> Scenario {
  canal = Scenario {
    ..wide_canal(boats, demand),
    piers: List.filled_by(5, i => Pier { at: i * 500, can_turn: i % 2 == 1 }),
    passing_places: [PassingPlace { from: 0, to: 2000 }],
    end: 3000,
  }

  flooded(canal, [700], start: flood)
}

// The same, with no bridge.
pub fn open_canal(boats: [Boat], demand: [Flow] = []) -> Scenario {
  Scenario { ..long_canal(boats, demand), bridges: [] }
}

// One boat on the open canal, with three riders who go from end to end.
pub fn lone_boat(finish: Seconds = 0) -> Scenario {
  open_canal([boat(0, finish: finish)], [party(0, 4, 0, 3)])
}

// The same, with another close behind. At the second pier, the first boat has unloaded at 126, and
// the other at 150.
pub fn close_pair(first_finish: Seconds = 0, second_finish: Seconds = 0) -> Scenario {
  open_canal([boat(0, finish: first_finish), boat(30, finish: second_finish)], [party(0, 4, 0, 3)])
}

// A boat on each side of the flood, and three of five riders who have to get past it.
pub const two_sides =
  long_canal([boat(0), boat(0, :inbound)], [party(0, 1, 0, 2), party(0, 4, 0, 3)])

pub const keep_a_minute = Rule { holding: :keep_headway, min_headway: 60, max_hold: 1000 }
pub const split_a_minute = Rule { ..keep_a_minute, holding: :split_gap }
pub const shuttle = Rule { shuttle: true }

pub const turn_within_a_minute = Rule {
  early_turn: EarlyTurn { relief_within: 60, min_gap: 60, max_put_ashore: 10 },
}

pub const turn_back = Rule {
  early_turn: EarlyTurn { relief_within: 30, min_gap: 100, max_put_ashore: 5 },
}

pub fn report_on(scenario: Scenario, rule: Rule = Rule {}) -> Report {
  var run = Simulation(scenario, rule)
  run.run_to_end()
  Report.of(run)
}

pub fn calls_of(scenario: Scenario, id: Int, rule: Rule = Rule {}) -> List<Call> {
  report_on(scenario, rule).calls.filter(call => call.boat == id)
}

pub fn first_call(report: Report, boat: Int, pier: Int) -> Call {
  report.calls.first_where(call => call.boat == boat and call.pier == pier)
    else panic("the boat calls at that pier")
}
