package main

import (
	"testing"

	boats "canalboats"
)

func TestEachRuleBeatsLeavingTheBoatsAlone(t *testing.T) {
	var alone boats.Summary
	for i, trial := range trials {
		report, err := boats.Run(morning(), trial.rule)
		if err != nil {
			t.Fatal(err)
		}
		got := report.Overall
		if got.Waits.Delivered != got.Waits.Riders {
			t.Errorf("%s: not everyone arrived: %+v", trial.name, got.Waits)
		}
		if i == 0 {
			alone = got
		} else if got.Waits.Mean >= alone.Waits.Mean || got.Service.Bunching >= alone.Service.Bunching {
			t.Errorf("%s: %+v is no better than %+v", trial.name, got, alone)
		}
	}
}

func TestShuttlingAndThenWalkingShortenJourneysInAFlood(t *testing.T) {
	reports := compare(floodedMorning(), floodTrials).Reports
	for i := 1; i < len(reports); i++ {
		got, before := reports[i].Overall.Waits, reports[i-1].Overall.Waits
		if got.Delivered != got.Riders || got.MeanJourney >= before.MeanJourney {
			t.Errorf("%s: %+v is no better than %+v", floodTrials[i].name, got, before)
		}
	}
}
