package canalboats

import (
	"math"
	"testing"
)

// Several times the busiest real canal: 40 piers, 100 boats, and 312,000 riders in a day.
func TestAVeryBusyDay(t *testing.T) {
	scenario := Scenario{
		Handling:    Handling{Speed: 600, Spacing: 30, DockTime: 10, BoardTime: 500, AlightTime: 500, TurnTime: 60},
		Canopy:      Canopy{Raised: 250, Lowered: 180, LoweringTime: 20},
		WaterLevels: []WaterLevel{{Start: 8 * Hour, Level: 60}, {Start: 14 * Hour}},
		End:         24 * Hour,
	}
	const piers = 40
	for i := range piers {
		at := Meters(100 + 600*i)
		scenario.Piers = append(scenario.Piers, Pier{At: at, CanTurn: true})
		scenario.PassingPlaces = append(scenario.PassingPlaces, PassingPlace{From: at - 100, To: at + 300})
		scenario.Bridges = append(scenario.Bridges, Bridge{At: at + 400, Clearance: 300})
		scenario.Moorings = append(scenario.Moorings, Mooring{From: at + 50, To: at + 80, End: 9 * Hour, Speed: 200})
		for j := range piers {
			if j != i {
				scenario.Demand = append(scenario.Demand, Flow{Origin: i, Destination: j, End: 19 * Hour, Riders: 200})
			}
		}
	}
	for i := range Seconds(100) {
		scenario.Boats = append(scenario.Boats, Boat{Start: i * Minute, Heading: i%2 == 0, PassengerLimit: 300})
	}

	turn := &EarlyTurn{ReliefWithin: Minute, MinGap: 3 * Minute, MaxPutAshore: 50}
	got := mustRun(t, scenario, Rule{Holding: SplitGap, MinHeadway: 2 * Minute, MaxHold: Minute, EarlyTurn: turn}).Overall
	expect(t, got.Waits.Riders, 312_000)
	expect(t, got.Waits.Delivered, 312_000)
	expect(t, got.Crowding.PeakLoad, 300)
}

func TestTheMostRiders(t *testing.T) {
	scenario := smallCanal()
	half := Flow{Origin: 0, Destination: 2, Riders: 5_000_000}
	scenario.Demand = []Flow{half, half}
	expect(t, mustRun(t, scenario, Rule{}).Overall.Waits.Riders, 10_000_000)

	const tooMany = "the flows add up to more than 10,000,000 riders"
	scenario.Demand[1].Riders++
	expectRefusal(t, scenario, tooMany)

	// This is after the run ends.
	scenario.Demand[1].Start, scenario.Demand[1].End = Hour, Hour
	expectRefusal(t, scenario, tooMany)

	if t.Failed() {
		t.Fatal("it isn't safe to try a billion")
	}
	scenario.Demand = []Flow{{Origin: 0, Destination: 2, Riders: 1_000_000_000}}
	expectRefusal(t, scenario, tooMany)
}

// Half of the most riders are put ashore from one boat, and the others join them on foot.
func TestTheMostRidersInAFlood(t *testing.T) {
	scenario := floodedCanal()
	scenario.Boats[0].PassengerLimit = 5_000_000
	scenario.Handling.BoardTime, scenario.Handling.AlightTime = 0, 0
	scenario.Demand = []Flow{
		{Origin: 0, Destination: 3, Riders: 5_000_000},
		{Origin: 2, Destination: 3, Start: 521, End: 521, Riders: 5_000_000},
	}

	got := mustRun(t, scenario, Rule{Shuttle: true, WalkSpeed: 125}).Overall
	expect(t, got.Service.PutAshore, 5_000_000)
	expect(t, got.Waits.Walked, 10_000_000)
	expect(t, got.Waits.Delivered, 10_000_000)
	expect(t, got.Waits.MeanJourney, (921+400)/2.0)
}

// One boat takes half of the most riders, and finishes just as the other half turn up.
func TestTheMostRidersWithAFinish(t *testing.T) {
	scenario := smallCanal()
	scenario.Boats = []Boat{{PassengerLimit: 1_000_000_000, Finish: 50}, {Start: 999_999_999, Finish: 1_000_000_000}}
	scenario.Handling.BoardTime, scenario.Handling.AlightTime = 0, 0
	scenario.Demand = []Flow{
		{Origin: 0, Destination: 2, Riders: 5_000_000},
		{Origin: 1, Destination: 2, Start: 50, End: 50, Riders: 5_000_000},
	}

	report := mustRun(t, scenario, Rule{})
	expect(t, report.Piers[0].Waits.Delivered, 5_000_000)
	expect(t, report.Piers[1].Waits.StillWaiting, 5_000_000)
	expect(t, report.Calls[2].TiedUpAt, some(230))
}

func TestTheLargestNumbers(t *testing.T) {
	const most = 1_000_000_000
	scenario := Scenario{
		Piers:       []Pier{{At: 0}, {At: most}},
		Bridges:     []Bridge{{At: most / 2, Clearance: most}},
		WaterLevels: []WaterLevel{{Level: -most}, {Start: most, Level: most}},
		Boats:       []Boat{{PassengerLimit: most}, {PassengerLimit: most}, {Start: most}},
		Handling:    Handling{Speed: most, Spacing: most, AlightTime: most, TurnTime: most},
		Canopy:      Canopy{Raised: most, Lowered: most, LoweringTime: most},
		Demand:      []Flow{{Origin: 0, Destination: 1, Riders: 1000}, {Origin: 1, Start: most, End: most, Riders: 1}},
		End:         Hour,
		Seed:        math.MinInt64,
	}
	got := mustRun(t, scenario, Rule{Holding: KeepHeadway, MinHeadway: most, MaxHold: most}).Overall
	expect(t, got.Waits, Waits{Riders: 1000, Delivered: 1000, MeanJourney: 100})
	expect(t, got.Service.TimeHeld, Hour)
}

// The most riders turn up over the longest run, which is all one break, and walk past a flood.
func TestTheMostRidersInTheLongestBreak(t *testing.T) {
	scenario := floodedCanal()
	scenario.Boats, scenario.End = nil, 1_000_000_000
	scenario.WaterLevels = []WaterLevel{{Level: 130}}
	scenario.Demand = []Flow{{Origin: 1, Destination: 3, End: scenario.End - 801, Riders: 10_000_000}}

	got := mustRun(t, scenario, Rule{Shuttle: true, WalkSpeed: 125}).Overall.Waits
	expect(t, []int{got.Walked, got.Delivered}, []int{10_000_000, 10_000_000})
	expect(t, got.MeanJourney, 800)
}
