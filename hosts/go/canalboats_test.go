package canalboats

import (
	"reflect"
	"sync"
	"testing"
)

// Three piers, 100 seconds apart, and twelve riders for a boat that takes ten.
func smallCanal() Scenario {
	return Scenario{
		Piers:         []Pier{{At: 0}, {At: 500}, {At: 1000}},
		PassingPlaces: []PassingPlace{{From: 450, To: 550}},
		Boats:         []Boat{{PassengerLimit: 10}},
		Handling: Handling{
			Speed: 500, Spacing: 20, DockTime: 10, BoardTime: 2000, AlightTime: 1000, TurnTime: 30,
		},
		Demand: []Flow{{Origin: 0, Destination: 1, Riders: 12}},
		End:    600,
	}
}

func mustRun(t *testing.T, scenario Scenario, rule Rule) Report {
	t.Helper()
	report, err := Run(scenario, rule)
	if err != nil {
		t.Fatal(err)
	}
	return report
}

func expect[T any](t *testing.T, got, want T) {
	t.Helper()
	if !reflect.DeepEqual(got, want) {
		t.Errorf("got %+v, want %+v", got, want)
	}
}

func some(seconds Seconds) *Seconds { return &seconds }

func TestWaitsAndCrowdingByPier(t *testing.T) {
	// Ten riders board from 10 to 28, and the last two at 540 and 542.
	report := mustRun(t, smallCanal(), Rule{})
	expect(t, len(report.Piers), 3)
	expect(t, report.Piers[0], Summary{
		Waits: Waits{
			Riders: 12, Delivered: 10, StillAboard: 2,
			Mean: (190 + 540 + 542) / 12.0, Percentile95: 542, Longest: 542,
			MeanJourney: (10*130 + 2*600) / 12.0,
		},
		Crowding: Crowding{Departures: 2, FullDepartures: 1, MeanFullness: 0.6, PeakLoad: 10, LeftBehind: 2},
		Service:  Service{MeanHeadway: 514},
	})
	expect(t, report.Overall.Waits, report.Piers[0].Waits)
}

func TestCalls(t *testing.T) {
	calls := mustRun(t, smallCanal(), Rule{}).Calls
	expect(t, calls[0], Call{LeftAt: some(30), Boarded: 10, Load: 10, LeftBehind: 2})
	expect(t, calls[1], Call{Pier: 1, ArrivedAt: 130, LeftAt: some(150), Alighted: 10})
	expect(t, calls[2], Call{Pier: 2, Heading: Inbound, ArrivedAt: 250, LeftAt: some(290)})
	expect(t, calls[4].Headway, some(514))
}

func TestOncomingBoatsMeetInAPassingPlace(t *testing.T) {
	scenario := smallCanal()
	scenario.Demand = nil
	scenario.Boats = append(scenario.Boats, Boat{Start: 50, Heading: Inbound})

	// Alone, the first boat would reach the far end at 220.
	call := mustRun(t, scenario, Rule{}).Calls[4]
	expect(t, []int{call.Boat, call.Pier, int(call.ArrivedAt)}, []int{0, 2, 240})
}

func TestMooredCraftAndALowBridge(t *testing.T) {
	scenario := smallCanal()
	scenario.Bridges = []Bridge{{At: 200, Clearance: 300}}
	scenario.Canopy = Canopy{Raised: 250, Lowered: 180, LoweringTime: 25}
	scenario.WaterLevels = []WaterLevel{{Start: 0, Level: 130}, {Start: 200, Level: 60}}
	scenario.Moorings = []Mooring{{From: 300, To: 400, Start: Minute, End: Hour, Speed: 100}}
	expect(t, mustRun(t, scenario, Rule{}).Calls[1].ArrivedAt, 200+25+40+100)

	scenario.Moorings[0].Start = 5 * Minute
	expect(t, mustRun(t, scenario, Rule{}).Calls[1].ArrivedAt, 200+25+60)
}

func TestHolding(t *testing.T) {
	// At the middle pier the first boat leaves at 160, the second is ready at 180, and the third is
	// due at 230.
	scenario := smallCanal()
	scenario.Boats = []Boat{{PassengerLimit: 20}, {Start: 60}, {Start: 120}}
	scenario.Demand = []Flow{{Origin: 1, Destination: 2, Riders: 20}}
	scenario.End = 230

	for holding, want := range map[Holding]Seconds{NoHolding: 0, KeepHeadway: 35, SplitGap: 15} {
		report := mustRun(t, scenario, Rule{Holding: holding, MinHeadway: Minute, MaxHold: 35})
		expect(t, report.Calls[4].Held, want)
		expect(t, report.Piers[1].Service.TimeHeld, want)
		expect(t, report.Piers[1].Service.Holds, min(int(want), 1))
	}
}

func TestRidersPutAshoreKeepTheirStartingTime(t *testing.T) {
	scenario := smallCanal()
	scenario.Piers[1].CanTurn = true
	scenario.Boats = append(scenario.Boats, Boat{Start: 30, PassengerLimit: 10})
	scenario.Demand = []Flow{{Origin: 0, Destination: 2, Start: 4, End: 4, Riders: 2}}
	scenario.End = 300

	report := mustRun(t, scenario, Rule{EarlyTurn: &EarlyTurn{ReliefWithin: 30, MinGap: 100, MaxPutAshore: 2}})
	expect(t, report.Calls[2], Call{
		Pier: 1, Heading: Inbound, ArrivedAt: 114, LeftAt: some(156), TurnedEarly: true, PutAshore: 2,
	})
	expect(t, report.Piers[1].Service, Service{EarlyTurns: 1, PutAshore: 2})
	expect(t, report.Piers[0].Waits.MeanJourney, 254-4)
}

func TestAnEarlyTurnNeedsAGapTheOtherWay(t *testing.T) {
	// The first boat decides at 120, after the oncoming one has moved to 79 seconds away.
	scenario := smallCanal()
	scenario.Piers[1].CanTurn = true
	scenario.Boats = []Boat{{}, {Start: 30}, {Start: 90, Heading: Inbound}}
	scenario.End = 125

	for gap, want := range map[Seconds]int{79: 1, 80: 0} {
		report := mustRun(t, scenario, Rule{EarlyTurn: &EarlyTurn{ReliefWithin: 30, MinGap: gap}})
		expect(t, report.Overall.Service.EarlyTurns, want)
	}
}

// Five piers, and one boat that takes three riders toward a bridge that's flooded from 100 to 2000.
func floodedCanal() Scenario {
	scenario := smallCanal()
	scenario.Piers = []Pier{{At: 0}, {At: 500, CanTurn: true}, {At: 1000}, {At: 1500, CanTurn: true}, {At: 2000}}
	scenario.PassingPlaces = []PassingPlace{{From: 0, To: 2000}}
	scenario.Bridges = []Bridge{{At: 700, Clearance: 300}}
	scenario.Canopy = Canopy{Raised: 250, Lowered: 180, LoweringTime: 20}
	scenario.WaterLevels = []WaterLevel{{Start: 100, Level: 130}, {Start: 2000}}
	scenario.Demand = []Flow{{Origin: 0, Destination: 4, Riders: 3}}
	scenario.End = 3000
	return scenario
}

func TestABoatWaitsForWaterAndThenTurns(t *testing.T) {
	scenario := floodedCanal()
	scenario.Bridges = append(scenario.Bridges, Bridge{At: 200, Clearance: 310})
	scenario.WaterLevels[1] = WaterLevel{Start: 1000, Level: 125}
	scenario.End = 1100

	report := mustRun(t, scenario, Rule{Shuttle: true})
	expect(t, report.Calls[1], Call{
		Pier: 1, Heading: Inbound, ArrivedAt: 116, LeftAt: some(1030),
		TurnedForWater: true, WaitedForWater: 871, PutAshore: 3,
	})
	expect(t, report.Piers[1].Service, Service{WaterTurns: 1, WaitedForWater: 871, PutAshore: 3})
}

func TestRidersWalkRoundAFlood(t *testing.T) {
	// Three are put ashore at 126 and are still on foot. A fourth walks from 200 to 600.
	scenario := floodedCanal()
	scenario.Demand = append(scenario.Demand, Flow{Origin: 2, Destination: 3, Start: 200, End: 200, Riders: 1})
	scenario.End = 700

	got := mustRun(t, scenario, Rule{Shuttle: true, WalkSpeed: 125}).Overall.Waits
	expect(t, []int{got.Walked, got.StillWalking, got.StillWaiting, got.Delivered}, []int{4, 3, 0, 1})
	expect(t, mustRun(t, scenario, Rule{WalkSpeed: 125}), mustRun(t, scenario, Rule{}))
}

func TestThreeUnevenBoatsThatTakeNobody(t *testing.T) {
	scenario := smallCanal()
	scenario.Boats = []Boat{{}, {Start: 10}, {Start: 40}}
	scenario.End = Minute

	report := mustRun(t, scenario, Rule{})
	expect(t, report.Calls[2].Boat, 2)
	expect(t, report.Overall.Service, Service{MeanHeadway: 20, Bunching: 0.5})
	expect(t, report.Overall.Waits.StillWaiting, 12)
}

func TestCompare(t *testing.T) {
	scenario := smallCanal()
	scenario.Boats = []Boat{{PassengerLimit: 50}, {Start: 5, PassengerLimit: 50}}
	scenario.Demand = []Flow{{Origin: 0, Destination: 2, End: 2 * Hour, Riders: 200}}
	scenario.End = 3 * Hour
	rules := []Rule{{}, {Holding: KeepHeadway, MinHeadway: 240, MaxHold: 240}}

	got, err := Compare(scenario, rules)
	expect(t, err, nil)
	expect(t, got.Best, 1)
	expect(t, got.Reports, []Report{mustRun(t, scenario, rules[0]), mustRun(t, scenario, rules[1])})
}

func TestABoatFinishesAndTiesUp(t *testing.T) {
	scenario := floodedCanal()
	scenario.Bridges = nil
	scenario.Boats[0].Finish = 50
	scenario.Demand = []Flow{{Origin: 0, Destination: 2, Riders: 3}, {Origin: 1, Destination: 3, Riders: 2}}

	report := mustRun(t, scenario, Rule{})
	expect(t, report.Calls, []Call{
		{LeftAt: some(16), Boarded: 3, Load: 3},
		{Pier: 1, ArrivedAt: 116, LeftAt: some(126), Load: 3},
		{Pier: 2, ArrivedAt: 226, TiedUpAt: some(239), Alighted: 3},
	})
	expect(t, report.Overall.Crowding.Departures, 2)
	expect(t, report.Piers[1].Waits.StillWaiting, 2)
}

func TestGoroutinesGetTheSameReport(t *testing.T) {
	scenario := smallCanal()
	scenario.Demand = []Flow{{Origin: 2, Destination: 0, End: Hour, Riders: 500}}
	scenario.End = Hour
	want := mustRun(t, scenario, Rule{})

	var group sync.WaitGroup
	for range 16 {
		group.Add(1)
		go func() {
			defer group.Done()
			if _, err := Run(Scenario{}, Rule{}); err == nil {
				t.Error("an empty scenario was accepted")
			}
			got, err := Run(scenario, Rule{})
			expect(t, err, nil)
			expect(t, got, want)
		}()
	}
	group.Wait()

	scenario.Seed++
	if reflect.DeepEqual(mustRun(t, scenario, Rule{}), want) {
		t.Error("the seed made no difference")
	}
}
