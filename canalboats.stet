// Runs passenger boats along a narrow canal, and tries holding rules to spread them out.

import ./src/report { Report }
import ./src/scenario { Problem, Scenario }
import ./src/simulation { Simulation }

// Runs a scenario to its end. The same input always gives the same report.
export fn run(scenario: Scenario) -> Report fails Problem {
  var simulation = Simulation(scenario)
  simulation.run_to_end()
  Report.of(simulation)
}

// Says what's wrong, in a sentence.
export fn explain(problem: Problem) -> Text { "{problem}" }
