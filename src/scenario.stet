// What the operator supplies, and the checks that it has to pass.

import ./narrows { Narrow, PassingPlace, find_narrows, is_narrow, is_passing_place }
import ./obstacles { Bridge, Canopy, Mooring, WaterLevel }
import ./riders { Flow }
import ./units { Count, Heading, Meters, Milliseconds, Seconds, Speed, centimeters }
import ./waterway { Position }

pub data Pier {
  at: Meters,
  // Whether a boat may be turned back here, early or for water, which needs a passing place.
  can_turn: Bool = false,
}

// A boat comes alongside an end pier at `start`, the first pier if it's outbound, and then
// shuttles until it finishes or the run ends.
pub data Boat {
  start: Seconds,
  heading: Heading,
  passenger_limit: Count,
  // From this second it takes no more riders, and ties up once it's empty. With 0, it never does.
  finish: Seconds = 0,
}

// What all the boats have in common.
pub data Handling {
  speed: Speed,
  // The least distance from one boat to the next in a narrow.
  spacing: Meters,
  // What each call costs, even if nobody gets on or off.
  dock_time: Seconds,
  // For each rider.
  board_time: Milliseconds,
  alight_time: Milliseconds,
  turn_time: Seconds,
}

pub data Scenario {
  // In order along the canal. The first and the last are its ends.
  piers: List<Pier>,
  passing_places: List<PassingPlace> = [],
  moorings: List<Mooring> = [],
  bridges: List<Bridge> = [],
  // In order of time. Before the first, the level is 0.
  water_levels: List<WaterLevel> = [],
  boats: List<Boat>,
  handling: Handling,
  canopy: Canopy = Canopy {},
  demand: List<Flow> = [],
  // The run covers the times from 0 up to this one.
  end: Seconds,
  // Decides when each rider turns up.
  seed: Int = 0,
}

// A run keeps every rider in memory, so without this a mistyped count could take all the caller's.
const max_riders = 10_000_000

// Where there's a number, it's the faulty item's index in its list.
pub type Problem =
  | too_few_piers
  | pier_out_of_order(Int)
  | no_room_to_turn(Int)
  | no_spacing
  | flow_piers(Int)
  | flow_times(Int)
  | mooring_reversed(Int)
  | water_level_out_of_order(Int)
  | canopy_reversed
  // The bridge, and then the pier.
  | bridge_at_pier(Int, Int)
  | too_many_riders
  | finish_too_soon(Int)
  | no_rules

Problem is Shown {
  fn text(self) -> Text {
    match self {
      :too_few_piers => "a canal needs at least two piers"
      :pier_out_of_order(i) => "pier {i} isn't beyond the pier before it"
      :no_room_to_turn(i) => "boats can't turn at pier {i}, which isn't in a passing place"
      :no_spacing => "the spacing between boats has to be at least a meter"
      :flow_piers(i) => "flow {i} doesn't join two different piers of this canal"
      :flow_times(i) => "flow {i} ends before it starts"
      :mooring_reversed(i) => "mooring {i} ends before it starts, in place or in time"
      :water_level_out_of_order(i) => "water level {i} isn't later than the one before it"
      :canopy_reversed => "the canopy is higher when it's lowered than when it's raised"
      :bridge_at_pier(bridge, pier) =>
        "bridge {bridge} is at the same place as pier {pier}: place the bridge to one side"
      :too_many_riders => "the flows add up to more than {max_riders.with_commas()} riders"
      :finish_too_soon(i) => "boat {i} has to finish later than it starts"
      :no_rules => "there are no rules to compare"
    }
  }
}

pub spec fn Scenario.makes_sense(self) -> Bool {
  @piers.size >= 2
    and (every i in 1..@piers.size { @piers[i - 1].at < @piers[i].at })
    and (every pier in @piers { not (pier.can_turn and @is_too_narrow(pier.at * 100)) })
    and @handling.spacing > 0
    and (every flow in @demand { @can_serve(flow) })
    and @demand.sum(flow => flow.riders) <= 10_000_000
    and (every mooring in @moorings { mooring.from <= mooring.to and mooring.start <= mooring.end })
    and (every i in 1..@water_levels.size { @water_levels[i - 1].start < @water_levels[i].start })
    and @canopy.lowered <= @canopy.raised
    and (every boat in @boats { boat.finish == 0 or boat.start < boat.finish })
    and (every bridge in @bridges {
      every pier in @piers { bridge.at != pier.at }
    })
}

spec fn Scenario.can_serve(self, flow: Flow) -> Bool {
  0 <= flow.origin < @piers.size
    and 0 <= flow.destination < @piers.size
    and flow.origin != flow.destination
    and flow.start <= flow.end
}

// Whether a point, in centimeters, is between the canal's ends and outside all its passing places.
pub spec fn Scenario.is_too_narrow(self, at: Int) -> Bool {
  @piers.size > 0
    and @piers[0].at * 100 < at < @piers[@piers.size - 1].at * 100
    and not is_passing_place(@passing_places, at)
}

pub fn Scenario.check(self) fails Problem {
  claim succeeds == @makes_sense()

  if @piers.size < 2 { fail :too_few_piers }
  for i in 1..@piers.size {
    if @piers[i].at <= @piers[i - 1].at { fail :pier_out_of_order(i) }
  }

  narrows = @narrows()
  for i, pier in @piers {
    if pier.can_turn and is_narrow(narrows, centimeters(pier.at)) { fail :no_room_to_turn(i) }
  }

  if @handling.spacing == 0 { fail :no_spacing }

  for i, flow in @demand {
    if not @has_pier(flow.origin) or not @has_pier(flow.destination) { fail :flow_piers(i) }
    if flow.origin == flow.destination { fail :flow_piers(i) }
    if flow.end < flow.start { fail :flow_times(i) }
  }

  for i, mooring in @moorings {
    if mooring.to < mooring.from or mooring.end < mooring.start { fail :mooring_reversed(i) }
  }

  for i in 1..@water_levels.size {
    if @water_levels[i].start <= @water_levels[i - 1].start { fail :water_level_out_of_order(i) }
  }

  if @canopy.lowered > @canopy.raised { fail :canopy_reversed }

  // Nothing says which side of the pier such a bridge is on, and so which boats go under it.
  for i, bridge in @bridges {
    if find_pier(@piers, bridge.at) is some(pier) { fail :bridge_at_pier(i, pier) }
  }

  if @demand.sum(flow => flow.riders) > max_riders { fail :too_many_riders }

  for i, boat in @boats {
    if 0 < boat.finish <= boat.start { fail :finish_too_soon(i) }
  }
}

fn find_pier(piers: [Pier], at: Meters) -> Int? {
  proved require every i in 1..piers.size { piers[i - 1].at < piers[i].at }
  claim result == piers.find_where(pier => pier.at == at)

  index = piers.partition_point(pier => pier.at < at)
  if piers.get(index)?.at == at { index } else { none }
}

pub fn Scenario.has_pier(self, pier: Int) -> Bool { 0 <= pier < @piers.size }

pub fn Scenario.is_turning_pier(self, pier: Int) -> Bool {
  @has_pier(pier) and (pier == 0 or pier == @piers.size - 1 or @piers[pier].can_turn)
}

// The canal's two ends, in centimeters.
pub fn Scenario.first_end(self) -> Int { centimeters(@piers[0].at) }

pub fn Scenario.last_end(self) -> Int { centimeters(@piers[@piers.size - 1].at) }

pub fn Scenario.round_trip(self) -> Int { 2 * (@last_end() - @first_end()) }

// How far a boat goes from one position to another, if it turns only at the canal's ends.
pub fn Scenario.sailing_distance(self, from: Position, to: Position) -> Int {
  from.distance_round(to, @first_end(), @last_end())
}

// Whether these are exactly the stretches that are too narrow for passing, each in one piece.
pub spec fn Scenario.has_narrows(self, narrows: [Narrow]) -> Bool {
  (every at: Int {
    (any narrow in narrows { narrow.from < at < narrow.to }) == @is_too_narrow(at)
  })
    and every narrow in narrows {
      not @is_too_narrow(narrow.from) and not @is_too_narrow(narrow.to)
    }
}

pub fn Scenario.narrows(self) -> List<Narrow> {
  claim @has_narrows(result)

  find_narrows(@piers[0].at, @piers[@piers.size - 1].at, @passing_places)
}
