package canalboats

// #include "lib/canalboats.h"
import "C"

import "unsafe"

type i64 = C.int64_t

func convertAll[From, To any](items []From, convert func(From) To) []To {
	converted := make([]To, len(items))
	for i, item := range items {
		converted[i] = convert(item)
	}
	return converted
}

// lend converts a slice for the library, and pins the result until the session closes.
func lend[From, To any](s *session, items []From, convert func(From) To) (*To, C.size_t) {
	if len(items) == 0 {
		return nil, 0
	}
	first := &convertAll(items, convert)[0]
	s.lent.Pin(first)
	return first, C.size_t(len(items))
}

func (s *session) scenario(from Scenario) C.canalboats_Scenario {
	to := C.canalboats_Scenario{
		handling: from.Handling.toC(),
		canopy:   from.Canopy.toC(),
		end:      i64(from.End),
		seed:     i64(from.Seed),
	}
	to.piers.data, to.piers.size = lend(s, from.Piers, Pier.toC)
	to.passing_places.data, to.passing_places.size = lend(s, from.PassingPlaces, PassingPlace.toC)
	to.moorings.data, to.moorings.size = lend(s, from.Moorings, Mooring.toC)
	to.bridges.data, to.bridges.size = lend(s, from.Bridges, Bridge.toC)
	to.water_levels.data, to.water_levels.size = lend(s, from.WaterLevels, WaterLevel.toC)
	to.boats.data, to.boats.size = lend(s, from.Boats, Boat.toC)
	to.demand.data, to.demand.size = lend(s, from.Demand, Flow.toC)
	return to
}

func (p Pier) toC() C.canalboats_Pier {
	return C.canalboats_Pier{at: i64(p.At), can_turn: C.bool(p.CanTurn)}
}

func (p PassingPlace) toC() C.canalboats_PassingPlace {
	return C.canalboats_PassingPlace{from: i64(p.From), to: i64(p.To)}
}

func (m Mooring) toC() C.canalboats_Mooring {
	return C.canalboats_Mooring{
		from:  i64(m.From),
		to:    i64(m.To),
		start: i64(m.Start),
		end:   i64(m.End),
		speed: i64(m.Speed),
	}
}

func (b Bridge) toC() C.canalboats_Bridge {
	return C.canalboats_Bridge{at: i64(b.At), clearance: i64(b.Clearance)}
}

func (w WaterLevel) toC() C.canalboats_WaterLevel {
	return C.canalboats_WaterLevel{start: i64(w.Start), level: i64(w.Level)}
}

func (c Canopy) toC() C.canalboats_Canopy {
	return C.canalboats_Canopy{
		raised:        i64(c.Raised),
		lowered:       i64(c.Lowered),
		lowering_time: i64(c.LoweringTime),
	}
}

func (b Boat) toC() C.canalboats_Boat {
	return C.canalboats_Boat{
		start:           i64(b.Start),
		heading:         b.Heading.toC(),
		passenger_limit: i64(b.PassengerLimit),
		finish:          i64(b.Finish),
	}
}

func (h Heading) toC() C.canalboats_Heading {
	if h == Inbound {
		return C.canalboats_Heading_inbound
	}
	return C.canalboats_Heading_outbound
}

func (h Handling) toC() C.canalboats_Handling {
	return C.canalboats_Handling{
		speed:       i64(h.Speed),
		spacing:     i64(h.Spacing),
		dock_time:   i64(h.DockTime),
		board_time:  i64(h.BoardTime),
		alight_time: i64(h.AlightTime),
		turn_time:   i64(h.TurnTime),
	}
}

func (f Flow) toC() C.canalboats_Flow {
	return C.canalboats_Flow{
		origin:      i64(f.Origin),
		destination: i64(f.Destination),
		start:       i64(f.Start),
		end:         i64(f.End),
		riders:      i64(f.Riders),
	}
}

var holdings = map[Holding]C.canalboats_Holding{
	NoHolding:   C.canalboats_Holding_no_holding,
	KeepHeadway: C.canalboats_Holding_keep_headway,
	SplitGap:    C.canalboats_Holding_split_gap,
}

func (r Rule) toC() C.canalboats_Rule {
	rule := C.canalboats_Rule{
		holding:     holdings[r.Holding],
		min_headway: i64(r.MinHeadway),
		max_hold:    i64(r.MaxHold),
		shuttle:     C.bool(r.Shuttle),
		walk_speed:  i64(r.WalkSpeed),
	}
	if turn := r.EarlyTurn; turn != nil {
		rule.early_turn.is_some = true
		rule.early_turn.value = C.canalboats_EarlyTurn{
			relief_within:  i64(turn.ReliefWithin),
			min_gap:        i64(turn.MinGap),
			max_put_ashore: i64(turn.MaxPutAshore),
		}
	}
	return rule
}

func readComparison(c C.canalboats_Comparison) Comparison {
	return Comparison{
		Reports: convertAll(unsafe.Slice(c.reports.data, c.reports.size), readReport),
		Best:    int(c.best),
	}
}

func readReport(r C.canalboats_Report) Report {
	return Report{
		Overall: readSummary(r.overall),
		Piers:   convertAll(unsafe.Slice(r.piers.data, r.piers.size), readSummary),
		Calls:   convertAll(unsafe.Slice(r.calls.data, r.calls.size), readCall),
	}
}

func readSummary(s C.canalboats_Summary) Summary {
	return Summary{
		Waits: Waits{
			Riders:       int(s.waits.riders),
			Delivered:    int(s.waits.delivered),
			StillAboard:  int(s.waits.still_aboard),
			StillWaiting: int(s.waits.still_waiting),
			StillWalking: int(s.waits.still_walking),
			Walked:       int(s.waits.walked),
			Mean:         float64(s.waits.mean),
			Percentile95: Seconds(s.waits.percentile_95),
			Longest:      Seconds(s.waits.longest),
			MeanJourney:  float64(s.waits.mean_journey),
		},
		Crowding: Crowding{
			Departures:     int(s.crowding.departures),
			FullDepartures: int(s.crowding.full_departures),
			MeanFullness:   float64(s.crowding.mean_fullness),
			PeakLoad:       int(s.crowding.peak_load),
			LeftBehind:     int(s.crowding.left_behind),
		},
		Service: Service{
			MeanHeadway:    float64(s.service.mean_headway),
			Bunching:       float64(s.service.bunching),
			Holds:          int(s.service.holds),
			TimeHeld:       Seconds(s.service.time_held),
			EarlyTurns:     int(s.service.early_turns),
			WaterTurns:     int(s.service.water_turns),
			WaitedForWater: Seconds(s.service.waited_for_water),
			PutAshore:      int(s.service.put_ashore),
		},
	}
}

func readCall(c C.canalboats_Call) Call {
	return Call{
		Boat:           int(c.boat),
		Pier:           int(c.pier),
		Heading:        Heading(c.heading == C.canalboats_Heading_inbound),
		ArrivedAt:      Seconds(c.arrived_at),
		LeftAt:         readOptionalSeconds(c.left_at),
		TiedUpAt:       readOptionalSeconds(c.tied_up_at),
		Headway:        readOptionalSeconds(c.headway),
		Alighted:       int(c.alighted),
		Boarded:        int(c.boarded),
		Load:           int(c.load),
		LeftBehind:     int(c.left_behind),
		Held:           Seconds(c.held),
		TurnedEarly:    bool(c.turned_early),
		TurnedForWater: bool(c.turned_for_water),
		WaitedForWater: Seconds(c.waited_for_water),
		PutAshore:      int(c.put_ashore),
	}
}

func readOptionalSeconds(optional C.canalboats_IntOrNone) *Seconds {
	if !optional.is_some {
		return nil
	}
	seconds := Seconds(optional.value)
	return &seconds
}
