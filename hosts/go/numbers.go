package canalboats

import (
	"cmp"
	"fmt"
)

// The library decides what's refused, but can't say where in its input a number out of range was.
// So once a call has been refused, badNumber looks for one, and names it as the caller wrote it.

// largest is the top of each range in src/units.stet.
const largest = 1_000_000_000

func inRange[T ~int](field string, value, least, most T) error {
	if value < least || value > most {
		return fmt.Errorf("%s is %d, but has to be from %d to %d", field, value, least, most)
	}
	return nil
}

// inField puts a field's name before an error that begins with the name of one inside it.
func inField(field string, err error) error {
	if err == nil {
		return nil
	}
	return fmt.Errorf("%s.%w", field, err)
}

func inList[T any](field string, items []T, badNumber func(T) error) error {
	for i, item := range items {
		if err := badNumber(item); err != nil {
			return inField(fmt.Sprintf("%s[%d]", field, i), err)
		}
	}
	return nil
}

func (s Scenario) badNumber() error {
	return cmp.Or(
		inList("Piers", s.Piers, Pier.badNumber),
		inList("PassingPlaces", s.PassingPlaces, PassingPlace.badNumber),
		inList("Moorings", s.Moorings, Mooring.badNumber),
		inList("Bridges", s.Bridges, Bridge.badNumber),
		inList("WaterLevels", s.WaterLevels, WaterLevel.badNumber),
		inList("Boats", s.Boats, Boat.badNumber),
		inField("Handling", s.Handling.badNumber()),
		inField("Canopy", s.Canopy.badNumber()),
		inList("Demand", s.Demand, Flow.badNumber),
		inRange("End", s.End, 0, largest),
		s.reversedPassingPlace(),
		s.unknownPier(),
	)
}

func (s Scenario) reversedPassingPlace() error {
	for i, place := range s.PassingPlaces {
		if place.From > place.To {
			return fmt.Errorf("PassingPlaces[%d] is back to front: From is %d, and To is %d", i, place.From, place.To)
		}
	}
	return nil
}

func (s Scenario) unknownPier() error {
	last := len(s.Piers) - 1
	if last < 1 {
		return nil // It's the piers that are at fault.
	}
	return inList("Demand", s.Demand, func(f Flow) error {
		return cmp.Or(inRange("Origin", f.Origin, 0, last), inRange("Destination", f.Destination, 0, last))
	})
}

func (p Pier) badNumber() error { return inRange("At", p.At, 0, largest) }

func (p PassingPlace) badNumber() error {
	return cmp.Or(inRange("From", p.From, 0, largest), inRange("To", p.To, 0, largest))
}

func (m Mooring) badNumber() error {
	return cmp.Or(
		inRange("From", m.From, 0, largest),
		inRange("To", m.To, 0, largest),
		inRange("Start", m.Start, 0, largest),
		inRange("End", m.End, 0, largest),
		inRange("Speed", m.Speed, 1, largest),
	)
}

func (b Bridge) badNumber() error {
	return cmp.Or(inRange("At", b.At, 0, largest), inRange("Clearance", b.Clearance, 0, largest))
}

func (w WaterLevel) badNumber() error {
	return cmp.Or(inRange("Start", w.Start, 0, largest), inRange("Level", w.Level, -largest, largest))
}

func (b Boat) badNumber() error {
	return cmp.Or(
		inRange("Start", b.Start, 0, largest),
		inRange("PassengerLimit", b.PassengerLimit, 0, largest),
		inRange("Finish", b.Finish, 0, largest),
	)
}

func (h Handling) badNumber() error {
	return cmp.Or(
		inRange("Speed", h.Speed, 1, largest),
		inRange("Spacing", h.Spacing, 1, largest),
		inRange("DockTime", h.DockTime, 0, largest),
		inRange("BoardTime", h.BoardTime, 0, largest),
		inRange("AlightTime", h.AlightTime, 0, largest),
		inRange("TurnTime", h.TurnTime, 0, largest),
	)
}

func (c Canopy) badNumber() error {
	return cmp.Or(
		inRange("Raised", c.Raised, 0, largest),
		inRange("Lowered", c.Lowered, 0, largest),
		inRange("LoweringTime", c.LoweringTime, 0, largest),
	)
}

func (f Flow) badNumber() error {
	return cmp.Or(
		inRange("Start", f.Start, 0, largest),
		inRange("End", f.End, 0, largest),
		inRange("Riders", f.Riders, 0, largest),
	)
}

func (r Rule) badNumber() error {
	return cmp.Or(
		inRange("Holding", r.Holding, NoHolding, SplitGap),
		inRange("MinHeadway", r.MinHeadway, 0, largest),
		inRange("MaxHold", r.MaxHold, 0, largest),
		inField("EarlyTurn", r.EarlyTurn.badNumber()),
		inRange("WalkSpeed", r.WalkSpeed, 0, largest),
	)
}

func (t *EarlyTurn) badNumber() error {
	if t == nil {
		return nil
	}
	return cmp.Or(
		inRange("ReliefWithin", t.ReliefWithin, 0, largest),
		inRange("MinGap", t.MinGap, 0, largest),
		inRange("MaxPutAshore", t.MaxPutAshore, 0, largest),
	)
}
