package canalboats

// These are refusals of numbers that are each in range. numbers_test.go has the rest.

import (
	"errors"
	"testing"
)

// Run and Compare both give this error, and no report.
func expectRefusal(t *testing.T, scenario Scenario, want string) {
	t.Helper()
	report, err := Run(scenario, Rule{})
	expect(t, report, Report{})
	expect(t, err, errors.New("canalboats: "+want))

	comparison, err := Compare(scenario, []Rule{{}})
	expect(t, comparison, Comparison{})
	expect(t, err, errors.New("canalboats: "+want))
}

func TestACanalNeedsTwoPiersInOrder(t *testing.T) {
	scenario := smallCanal()
	scenario.Piers[2].At = 500
	expectRefusal(t, scenario, "pier 2 isn't beyond the pier before it")

	scenario.Piers = nil
	expectRefusal(t, scenario, "a canal needs at least two piers")
}

func TestABridgeAtAPierIsRefused(t *testing.T) {
	scenario := smallCanal()
	scenario.Bridges = []Bridge{{At: 499, Clearance: 300}, {At: 1001, Clearance: 300}}
	mustRun(t, scenario, Rule{})

	scenario.Bridges[0].At = 500
	expectRefusal(t, scenario, "bridge 0 is at the same place as pier 1: place the bridge to one side")
}

func TestAFinishHasToBeLaterThanTheStart(t *testing.T) {
	scenario := smallCanal()
	scenario.Boats = append(scenario.Boats, Boat{Start: 100, Finish: 101})
	mustRun(t, scenario, Rule{})

	for _, finish := range []Seconds{100, 99} {
		scenario.Boats[1].Finish = finish
		expectRefusal(t, scenario, "boat 1 has to finish later than it starts")
	}
}

func TestCompareNeedsARule(t *testing.T) {
	comparison, err := Compare(smallCanal(), nil)
	expect(t, comparison, Comparison{})
	expect(t, err, errors.New("canalboats: there are no rules to compare"))
}
