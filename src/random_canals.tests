// Short, crowded canals. Places fall on a coarse grid, so that piers and bridges are often at a
// narrow's mouth, and delays are often zero.

import random { Rng }
import ./narrows { PassingPlace }
import ./obstacles { Bridge, Canopy, Mooring, WaterLevel }
import ./riders { Flow }
import ./rule { EarlyTurn, Holding, Rule }
import ./scenario { Boat, Handling, Pier, Scenario }
import ./units { Heading }

fn one_of(edit rng: Rng, choices: [Int]) -> Int { choices[rng.below(choices.size)] }

// A bridge can't be at a pier, so one that lands there goes a meter to one side or the other.
fn beside_any_pier(piers: [Pier], at: Int) -> Int {
  if not piers.any(pier => pier.at == at) { return at }
  if at % 20 == 0 { at - 1 } else { at + 1 }
}

// Everyone has turned up, and the water is low enough for every bridge, by 600 seconds.
fn random_canal(edit rng: Rng) -> Scenario {
  var piers = List<Pier>(), length = 0
  for _ in 0..2 + rng.below(4) {
    length += 10 + 10 * rng.below(6)
    piers.push(Pier { at: length })
  }

  grid = length / 10 + 1
  var passing_places = List.filled_by(rng.below(4), _ => {
    from = 10 * rng.below(grid)
    PassingPlace { from, to: from + one_of(edit rng, [0, 9, 10, 60]) }
  })

  for edit pier in piers {
    pier.can_turn = rng.chance(0.5)
    if pier.can_turn {
      passing_places.push(PassingPlace { from: pier.at, to: pier.at })
    }
  }

  moorings = List.filled_by(rng.below(3), _ => {
    from = 10 * rng.below(grid)
    Mooring { from, to: from + 20, start: rng.below(300), end: 600, speed: 50 + rng.below(300) }
  })

  demand = List.filled_by(rng.below(8), _ => {
    origin = rng.below(piers.size)
    destination = (origin + 1 + rng.below(piers.size - 1)) % piers.size
    Flow { origin, destination, start: 0, end: one_of(edit rng, [0, 599]), riders: rng.below(20) }
  })

  Scenario {
    piers,
    passing_places,
    moorings,
    bridges: List.filled_by(rng.below(4), _ => Bridge {
      at: beside_any_pier(piers, 10 * rng.below(grid)),
      clearance: one_of(edit rng, [200, 250, 300]),
    }),
    water_levels: List.filled_by(7, i => WaterLevel {
      start: i * 100,
      level: if i == 6 { 0 } else { one_of(edit rng, [-60, 0, 20, 50]) },
    }),
    boats: List.filled_by(1 + rng.below(6), _ => Boat {
      start: 10 * rng.below(8),
      heading: Heading.all[rng.below(2)],
      passenger_limit: 1 + rng.below(8),
    }),
    handling: Handling {
      speed: one_of(edit rng, [333, 500, 1000, 9000]),
      spacing: one_of(edit rng, [1, 15, 200]),
      dock_time: one_of(edit rng, [0, 5]),
      board_time: one_of(edit rng, [0, 700, 3000]),
      alight_time: one_of(edit rng, [0, 1500]),
      turn_time: one_of(edit rng, [0, 10]),
    },
    canopy: Canopy { raised: 250, lowered: 180, lowering_time: one_of(edit rng, [0, 8]) },
    demand,
    end: 800,
    seed: rng.below(1000),
  }
}

fn random_rule(edit rng: Rng) -> Rule {
  early_turn = EarlyTurn {
    relief_within: rng.below(60),
    min_gap: rng.below(10),
    max_put_ashore: rng.below(9),
  }

  Rule {
    holding: Holding.all[rng.below(3)],
    min_headway: rng.below(90),
    max_hold: rng.below(60),
    early_turn: if rng.chance(0.7) { early_turn } else { none },
  }
}

// A walk between piers may take one second, or outlast a flood.
fn with_shuttle(edit rng: Rng, rule: Rule) -> Rule {
  Rule { ..rule, shuttle: true, walk_speed: one_of(edit rng, [0, 0, 30, 125, 9000]) }
}

// Most of the boats finish, some while they're making their first call, and some as the water
// changes.
fn with_finishes(edit rng: Rng, canal: Scenario) -> Scenario {
  boats = canal.boats.map(boat => {
    (soon, later) = (boat.start + 1 + rng.below(20), boat.start + 1 + rng.below(600))
    Boat { ..boat, finish: one_of(edit rng, [0, soon, later, later, 100 + 100 * rng.below(6)]) }
  })

  Scenario { ..canal, boats }
}

const turn_at_any_chance = EarlyTurn { relief_within: 600, min_gap: 0, max_put_ashore: 8 }

// A canal and a rule, for a whole run. A random rule seldom turns a boat that has riders aboard, so
// with `eager_turns` it turns one at any chance.
pub fn random_trial(
  edit rng: Rng,
  shuttle: Bool = false,
  finishes: Bool = false,
  eager_turns: Bool = false,
) -> (Scenario, Rule) {
  var canal = random_canal(edit rng)
  if finishes { canal = with_finishes(edit rng, canal) }

  var rule = random_rule(edit rng)
  if shuttle { rule = with_shuttle(edit rng, rule) }
  if eager_turns { rule.early_turn = turn_at_any_chance }
  (canal, rule)
}

// A canal and a rule. The run may be cut short at any second, and a boat may take no passengers.
pub fn random_day(seed: Int, shuttle: Bool = false, finishes: Bool = false) -> (Scenario, Rule) {
  var rng = random.new(seed)
  var canal = random_canal(edit rng), rule = random_rule(edit rng)
  canal.end = rng.below(800)
  if rng.chance(0.2) { canal.boats[0].passenger_limit = 0 }
  if rng.chance(0.5) { rule.early_turn = turn_at_any_chance }
  if shuttle { rule = with_shuttle(edit rng, rule) }
  if finishes { canal = with_finishes(edit rng, canal) }
  (canal, rule)
}

// The same, with boats that work short shifts, so that there are often breaks in service.
pub fn random_shifts(seed: Int) -> (Scenario, Rule) {
  var (canal, rule) = random_day(seed, shuttle: seed % 3 != 0), rng = random.stream(seed, 1)
  for edit boat in canal.boats {
    boat.start = rng.below(600)
    boat.finish = boat.start + 1 + rng.below(60)
  }

  (canal, rule)
}
