import ./src/random_canals { random_day }
import ./src/riders { Flow }
import ./src/samples { boat, wide_canal }

const keep_apart = Rule { holding: :keep_headway, min_headway: 300, max_hold: 300 }

// Two boats that start evenly spaced, and a steady stream of riders each way.
fn busy_canal(seed: Int) -> Scenario {
  demand = [(0, 2), (1, 2), (2, 0), (1, 0)].map(((origin, destination)) => {
    Flow { origin, destination, start: 0, end: 20_000, riders: 800 }
  })

  Scenario { ..wide_canal([boat(0, limit: 99), boat(300, limit: 99)], demand), end: 21_000, seed }
}

test "boarding delays bunch the boats, and holding spreads them out" {
  comparison = compare(busy_canal(each(0..5)), [Rule {}, keep_apart])
  (alone, held) = (comparison.reports[0].overall, comparison.reports[1].overall)
  expect alone.service.bunching > 0.6 and held.service.bunching < 0.2
  expect held.waits.mean < alone.waits.mean * 0.75
  expect comparison.best == 1
}

test "a tie goes to the first rule" {
  comparison = compare(busy_canal(0), [keep_apart, keep_apart])
  expect comparison.reports[0] == comparison.reports[1] and comparison.best == 0
}

test "each rule gets its own run, and the best has the shortest mean journey" (seed: Int) {
  (canal, rule) = random_day(seed)
  rules: List<Rule> = [rule, Rule {}, Rule { ..rule, early_turn: none }]
  comparison = compare(canal, rules)
  expect comparison.reports == rules.map(each => run(canal, each))

  journeys = comparison.reports.map(report => report.overall.waits.mean_journey)
  expect journeys.all(journey => journey >= journeys[comparison.best])
  expect journeys[..comparison.best].all(journey => journey > journeys[comparison.best])
}

expect compare(busy_canal(0), []) fails :no_rules
expect explain(:flow_times(3)) == "flow 3 ends before it starts"
