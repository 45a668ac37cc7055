package main

import (
	"fmt"
	"reflect"
	"slices"
	"syscall"
	"testing"
	"time"

	boats "canalboats"
)

const day = 24 * boats.Hour

// mornings repeats the morning's riders each day, and its boats, which finish at noon.
func mornings(days boats.Seconds) boats.Scenario {
	scenario := morning()
	scenario.Boats, scenario.Demand, scenario.End = nil, nil, days*day
	for i := range days {
		for _, boat := range timetable() {
			boat.Start, boat.Finish = boat.Start+i*day, 12*boats.Hour+i*day
			scenario.Boats = append(scenario.Boats, boat)
		}
		for _, flow := range demand() {
			flow.Start, flow.End = flow.Start+i*day, flow.End+i*day
			scenario.Demand = append(scenario.Demand, flow)
		}
	}
	return scenario
}

// timedRun counts the processor's time, since the clock's depends on what else the machine is doing.
func timedRun(t *testing.T, scenario boats.Scenario, rule boats.Rule) (boats.Report, time.Duration) {
	t.Helper()
	used := func() time.Duration {
		var usage syscall.Rusage
		if err := syscall.Getrusage(syscall.RUSAGE_SELF, &usage); err != nil {
			t.Fatal(err)
		}
		return time.Duration(usage.Utime.Nano() + usage.Stime.Nano())
	}

	before := used()
	report, err := boats.Run(scenario, rule)
	if err != nil {
		t.Fatal(err)
	}
	return report, used() - before
}

func TestTheNightIsNotBunching(t *testing.T) {
	reports := compare(mornings(2), trials[:2]).Reports
	for i, want := range []string{"1.43", "0.10"} {
		if got := fmt.Sprintf("%.2f", reports[i].Overall.Service.Bunching); got != want {
			t.Errorf("%s: bunching is %s, want %s", trials[i].name, got, want)
		}
	}
}

func TestAMonthOfMorningsIsNoSlowerThanBoatsThatNeverFinish(t *testing.T) {
	month := mornings(30)
	report, took := timedRun(t, month, splitGap)
	if got := report.Overall.Waits.Delivered; got != 143_670 {
		t.Errorf("%d riders arrived", got)
	}

	month.Boats = timetable()
	if _, limit := timedRun(t, month, splitGap); took > limit {
		t.Errorf("it took %v, against %v with boats that never finish", took, limit)
	}
}

func TestTimeGrowsInStepWithTheDays(t *testing.T) {
	_, short := timedRun(t, mornings(4), splitGap)
	if _, long := timedRun(t, mornings(32), splitGap); long > 2*8*short {
		t.Errorf("32 days took %v, against %v for 4", long, short)
	}
}

// With this many, even a glance at each in every second would take several times as long.
func TestBoatsThatAreOutOfServiceCostNoTime(t *testing.T) {
	plain, crowded := floodedMorning(), floodedMorning()
	for i := range 10_000 {
		heading := boats.Heading(i%2 == 0)
		tiedUp := boats.Boat{Start: 0, Finish: 1, Heading: heading}
		notStarted := boats.Boat{Start: crowded.End, Heading: heading}
		crowded.Boats = append(crowded.Boats, tiedUp, notStarted)
	}

	for _, trial := range slices.Concat(trials, floodTrials) {
		want, usual := timedRun(t, plain, trial.rule)
		got, took := timedRun(t, crowded, trial.rule)
		if got.Overall != want.Overall || !reflect.DeepEqual(got.Calls[10_000:], want.Calls) {
			t.Fatalf("%s: the other boats changed the report", trial.name)
		}
		if took > 4*usual {
			t.Fatalf("%s: it took %v, against %v without them", trial.name, took, usual)
		}
	}
}

func TestOtherDaysMooringsCostNoTime(t *testing.T) {
	scenario := morning()
	want, usual := timedRun(t, scenario, splitGap)
	for i := range boats.Seconds(1000) {
		gone := boats.Mooring{To: 10_500, Start: i, End: i + 1, Speed: 1}
		toCome := boats.Mooring{To: 10_500, Start: day + i*day, End: 2*day + i*day, Speed: 1}
		scenario.Moorings = append(scenario.Moorings, gone, toCome)
	}

	got, took := timedRun(t, scenario, splitGap)
	if !reflect.DeepEqual(got, want) {
		t.Error("the other moorings changed the report")
	}
	if took > 4*usual {
		t.Errorf("it took %v, against %v without them", took, usual)
	}
}

func expectQuickRun(t *testing.T, scenario boats.Scenario, want boats.Report) {
	t.Helper()
	got, took := timedRun(t, scenario, splitGap)
	if !reflect.DeepEqual(got, want) {
		t.Errorf("the report differs: got %+v, want %+v", got.Overall, want.Overall)
	}
	if took > 2*time.Second {
		t.Errorf("it took %v", took)
	}
}

func TestAMorningCountedFromTheYear2000(t *testing.T) {
	scenario := morning()
	want, _ := timedRun(t, scenario, splitGap)

	delay := func(times ...*boats.Seconds) {
		for _, at := range times {
			if at != nil {
				*at += 852_681_600
			}
		}
	}
	delay(&scenario.End, &scenario.Moorings[0].Start, &scenario.Moorings[0].End)
	for i := range scenario.WaterLevels {
		delay(&scenario.WaterLevels[i].Start)
	}
	for i := range scenario.Boats {
		delay(&scenario.Boats[i].Start)
	}
	for i := range scenario.Demand {
		delay(&scenario.Demand[i].Start, &scenario.Demand[i].End)
	}
	for i := range want.Calls {
		delay(&want.Calls[i].ArrivedAt, want.Calls[i].LeftAt)
	}
	expectQuickRun(t, scenario, want)
}

func TestARunThatEndsLongAfterEveryBoatHasFinished(t *testing.T) {
	scenario := morning()
	for i := range scenario.Boats {
		scenario.Boats[i].Finish = 41_400
	}
	scenario.End = day
	want, _ := timedRun(t, scenario, splitGap)

	scenario.End = 1_000_000_000
	expectQuickRun(t, scenario, want)
}
