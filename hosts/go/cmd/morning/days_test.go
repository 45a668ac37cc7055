package main

import (
	"syscall"
	"testing"
	"time"

	boats "canalboats"
)

const day = 24 * boats.Hour

// mornings repeats the morning's riders each day, and its boats, which finish at noon.
func mornings(days boats.Seconds) boats.Scenario {
	scenario := morning()
	scenario.Boats, scenario.Demand, scenario.End = nil, nil, days*day
	for i := range days {
		for _, boat := range timetable() {
			boat.Start, boat.Finish = boat.Start+i*day, 12*boats.Hour+i*day
			scenario.Boats = append(scenario.Boats, boat)
		}
		for _, flow := range demand() {
			flow.Start, flow.End = flow.Start+i*day, flow.End+i*day
			scenario.Demand = append(scenario.Demand, flow)
		}
	}
	return scenario
}

// timedRun counts the processor's time, since the clock's depends on what else the machine is doing.
func timedRun(t *testing.T, scenario boats.Scenario, rule boats.Rule) (boats.Report, time.Duration) {
	t.Helper()
	used := func() time.Duration {
		var usage syscall.Rusage
		if err := syscall.Getrusage(syscall.RUSAGE_SELF, &usage); err != nil {
			t.Fatal(err)
		}
		return time.Duration(usage.Utime.Nano() + usage.Stime.Nano())
	}

	before := used()
	report, err := boats.Run(scenario, rule)
	if err != nil {
		t.Fatal(err)
	}
	return report, used() - before
}

func TestAMonthOfMorningsIsNoSlowerThanBoatsThatNeverFinish(t *testing.T) {
	month := mornings(30)
	report, took := timedRun(t, month, splitGap)
	if got := report.Overall.Waits.Delivered; got != 143_670 {
		t.Errorf("%d riders arrived", got)
	}

	month.Boats = timetable()
	if _, limit := timedRun(t, month, splitGap); took > limit {
		t.Errorf("it took %v, against %v with boats that never finish", took, limit)
	}
}
