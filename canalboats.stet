// Runs passenger boats along a narrow canal, and tries holding rules to spread them out.

import ./src/report { Report }
import ./src/riders { draw }
import ./src/rule { Rule }
import ./src/scenario { Problem, Scenario }
import ./src/simulation { Simulation }

// Runs a scenario to its end under one rule. The same input always gives the same report.
export fn run(scenario: Scenario, rule: Rule) -> Report fails Problem {
  claim terminates
  claim succeeds == scenario.makes_sense()
  claim if succeeds {
    every call in result.calls {
      call.is_within_limit(scenario)
        and call.is_fairly_held(result.calls, rule)
        and call.heeds_water(scenario, rule)
        and call.heeds_finish(scenario)
        and call.spans_no_break(result.calls, scenario)
    }
  }

  // No memory is used for riders unless there are few enough.
  claim before draw(demand, _) { demand.sum(flow => flow.riders) <= 10_000_000 }

  // The report is of this very run, at its end, so the claims on Simulation and `Report.of` apply.
  claim if succeeds { last Report.of returned report and identical(report, result) }
  claim before Report.of(finished) {
    finished.scenario == scenario
      and finished.rule == rule
      and finished.riders == draw(scenario.demand, scenario.seed)
      and finished.now == scenario.end
  }

  var simulation = Simulation(scenario, rule)
  simulation.run_to_end()
  Report.of(simulation)
}

pub data Comparison {
  // One for each rule, in order.
  reports: List<Report>,
  // The index of the rule with the shortest mean journey, or of the first of those that tie.
  best: Int,
}

// Tries each rule on the same riders. Whole journeys are compared, since a hold that shortens
// waits also delays everyone aboard.
export fn compare(scenario: Scenario, rules: [Rule]) -> Comparison fails Problem {
  claim succeeds == (scenario.makes_sense() and rules.size > 0)
  claim if succeeds {
    result.reports.size == rules.size and 0 <= result.best < rules.size
  }

  claim if succeeds {
    every i, rule in rules { identical(result.reports[i], run(scenario, rule)) }
  }

  reports = rules.map(rule => run(scenario, rule))
  best = reports.find_min_by(report => report.overall.waits.mean_journey) else fail :no_rules
  Comparison { reports, best }
}

// Says what's wrong, in a sentence.
export fn explain(problem: Problem) -> Text { "{problem}" }
