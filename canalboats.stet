// Runs passenger boats along a narrow canal, and tries holding rules to spread them out.

import ./src/report { Report }
import ./src/rule { Rule }
import ./src/scenario { Problem, Scenario }
import ./src/simulation { Simulation }

// Runs a scenario to its end under one rule. The same input always gives the same report.
export fn run(scenario: Scenario, rule: Rule) -> Report fails Problem {
  var simulation = Simulation(scenario, rule)
  simulation.run_to_end()
  Report.of(simulation)
}

// Says what's wrong, in a sentence.
export fn explain(problem: Problem) -> Text { "{problem}" }
