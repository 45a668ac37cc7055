package main

import boats "canalboats"

// The names are from Bangkok's Khlong Saen Saep. The numbers are made up.
var piers = []struct {
	name        string
	at          boats.Meters
	homes, jobs int // How strongly it sends and draws morning riders.
	canTurn     bool
}{
	{"Pratunam", 0, 3, 12, false},
	{"Chit Lom", 700, 2, 6, false},
	{"Nana Nuea", 1500, 2, 4, false},
	{"Asok", 2500, 4, 10, true},
	{"Prasanmit", 3200, 3, 4, false},
	{"Thong Lo", 4800, 6, 4, true},
	{"Khlong Tan", 6200, 7, 2, true},
	{"Ramkhamhaeng", 7800, 10, 4, true},
	{"Mahat Thai", 9000, 7, 1, false},
	{"Bang Kapi", 10500, 12, 3, false},
}

const (
	firstBoat = 5*boats.Hour + 30*boats.Minute
	headway   = 6 * boats.Minute
)

func morning() boats.Scenario {
	scenario := boats.Scenario{
		PassingPlaces: []boats.PassingPlace{
			{From: 300, To: 1100}, {From: 1700, To: 2200}, {From: 2700, To: 3800},
			{From: 4200, To: 5300}, {From: 5600, To: 6800}, {From: 7200, To: 8300},
			{From: 8600, To: 9500}, {From: 9900, To: 10500},
		},
		Moorings: []boats.Mooring{
			{From: 5350, To: 5550, Start: 7 * boats.Hour, End: 8 * boats.Hour, Speed: 150},
		},
		Bridges: []boats.Bridge{{At: 1300, Clearance: 290}, {At: 4000, Clearance: 310}, {At: 7000, Clearance: 300}},
		WaterLevels: []boats.WaterLevel{
			{Start: 0, Level: 20}, {Start: 7 * boats.Hour, Level: 70}, {Start: 9 * boats.Hour, Level: 45},
		},
		Handling: boats.Handling{Speed: 600, Spacing: 40, DockTime: 15, BoardTime: 2500, AlightTime: 1500, TurnTime: 60},
		Canopy:   boats.Canopy{Raised: 250, Lowered: 190, LoweringTime: 25},
		Boats:    timetable(),
		Demand:   demand(),
		End:      12 * boats.Hour,
		Seed:     1,
	}
	for _, pier := range piers {
		scenario.Piers = append(scenario.Piers, boats.Pier{At: pier.at, CanTurn: pier.canTurn})
		scenario.PassingPlaces = append(scenario.PassingPlaces, boats.PassingPlace{From: max(pier.at-60, 0), To: pier.at + 60})
	}
	return scenario
}

// floodedMorning is the same, but from seven to nine no boat fits under the lowest bridge, which
// is between Chit Lom and Nana Nuea.
func floodedMorning() boats.Scenario {
	scenario := morning()
	scenario.WaterLevels[1].Level = 105
	return scenario
}

// timetable starts eight boats from each end, evenly spaced.
func timetable() []boats.Boat {
	var fleet []boats.Boat
	for i := range boats.Seconds(8) {
		for _, heading := range []boats.Heading{boats.Outbound, boats.Inbound} {
			fleet = append(fleet, boats.Boat{Start: firstBoat + i*headway, Heading: heading, PassengerLimit: 100})
		}
	}
	return fleet
}

// demand is a steady flow between each pair of piers, with a rush from seven to nine.
func demand() []boats.Flow {
	var flows []boats.Flow
	for origin, from := range piers {
		for destination, to := range piers {
			if origin == destination {
				continue
			}
			steady := boats.Flow{Origin: origin, Destination: destination}
			steady.Start, steady.End, steady.Riders = 6*boats.Hour, 11*boats.Hour, from.homes*to.jobs*3/2
			rush := steady
			rush.Start, rush.End, rush.Riders = 7*boats.Hour, 9*boats.Hour, steady.Riders/4
			flows = append(flows, steady, rush)
		}
	}
	return flows
}
