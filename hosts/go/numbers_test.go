package canalboats

import (
	"errors"
	"testing"
)

func TestAnErrorNamesTheNumberThatIsOutOfRange(t *testing.T) {
	for want, spoil := range map[string]func(*Scenario){
		"Boats[1].Finish is -1, but has to be from 0 to 1000000000":  func(s *Scenario) { s.Boats[1].Finish = -1 },
		"Demand[2].Riders is -5, but has to be from 0 to 1000000000": func(s *Scenario) { s.Demand[2].Riders = -5 },
		"Handling.Speed is 0, but has to be from 1 to 1000000000":    func(s *Scenario) { s.Handling.Speed = 0 },
		"End is 1000000001, but has to be from 0 to 1000000000":      func(s *Scenario) { s.End = 1_000_000_001 },
		"PassingPlaces[1] is back to front: From is 9, and To is 5":  func(s *Scenario) { s.PassingPlaces[1] = PassingPlace{From: 9, To: 5} },
	} {
		scenario := smallCanal()
		scenario.Boats = append(scenario.Boats, Boat{Start: 30})
		scenario.Demand = append(scenario.Demand, Flow{Destination: 1}, Flow{Destination: 2})
		scenario.PassingPlaces = append(scenario.PassingPlaces, PassingPlace{})
		spoil(&scenario)
		expectRefusal(t, scenario, want)
	}
}

func TestCompareAlsoSaysWhichRuleHasTheNumber(t *testing.T) {
	const want = "EarlyTurn.MinGap is -5, but has to be from 0 to 1000000000"
	rule := Rule{EarlyTurn: &EarlyTurn{MinGap: -5}}

	report, err := Run(smallCanal(), rule)
	expect(t, report, Report{})
	expect(t, err, errors.New("canalboats: "+want))

	comparison, err := Compare(smallCanal(), []Rule{{}, rule})
	expect(t, comparison, Comparison{})
	expect(t, err, errors.New("canalboats: rules[1]."+want))
}
