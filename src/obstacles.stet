// What slows a boat between piers, apart from other boats: moored craft and low bridges.

import ./units { Centimeters, Meters, Seconds, Speed, WaterHeight, centimeters }
import ./waterway { Position }

// Craft that lie between two places from `start` until `end`, and the speed for going by them.
pub data Mooring { from: Meters, to: Meters, start: Seconds, end: Seconds, speed: Speed }

// `clearance` is the height of its underside above a water level of 0.
pub data Bridge { at: Meters, clearance: Centimeters }

// The whole canal's level, from this time until the next reading.
pub data WaterLevel { start: Seconds, level: WaterHeight }

// A boat's height above the water, and how long it has to stop to lower its canopy.
pub data Canopy { raised: Centimeters = 0, lowered: Centimeters = 0, lowering_time: Seconds = 0 }

pub type Headroom = clear | tight | blocked

pub spec fn latest_level(readings: [WaterLevel], now: Int) -> Int {
  if readings.find_last_where(reading => reading.start <= now) is some(i) {
    readings[i].level
  } else {
    0
  }
}

// The readings are in order of time. Before the first, the level is 0.
pub fn level_at(readings: [WaterLevel], now: Int) -> WaterHeight {
  proved require every i in 1..readings.size { readings[i - 1].start < readings[i].start }
  claim result == latest_level(readings, now)

  taken = readings.partition_point(reading => reading.start <= now)
  if taken == 0 { 0 } else { readings[taken - 1].level }
}

pub fn Bridge.headroom(self, canopy: Canopy, level: WaterHeight) -> Headroom {
  if level + canopy.raised < @clearance { return :clear }
  if level + canopy.lowered < @clearance { :tight } else { :blocked }
}

// The headroom under the lowest bridge at exactly this point.
pub fn headroom_at(bridges: [Bridge], at: Int, canopy: Canopy, level: WaterHeight) -> Headroom {
  claim every bridge in bridges {
    if bridge.at * 100 == at {
      match result {
        :clear => level + canopy.raised < bridge.clearance
        :tight => level + min(canopy.lowered, canopy.raised) < bridge.clearance
        :blocked => true
      }
    }
  }

  var worst = Headroom.clear
  for bridge in bridges {
    if centimeters(bridge.at) != at { continue }
    match bridge.headroom(canopy, level) {
      :blocked => return :blocked
      :tight => worst = :tight
      :clear => {}
    }
  }

  worst
}

// Cuts a move short at the first bridge ahead that needs the boat to stop.
pub fn stop_for_bridges(
  bridges: [Bridge],
  boat: Position,
  wanted: Int,
  canopy: Canopy,
  level: WaterHeight,
) -> Int {
  claim result <= wanted
  claim every bridge in bridges {
    if 0 < boat.distance_to(centimeters(bridge.at)) < result {
      level + canopy.raised < bridge.clearance
    }
  }

  var distance = wanted
  for bridge in bridges {
    ahead = boat.distance_to(centimeters(bridge.at))
    if 0 < ahead < distance and bridge.headroom(canopy, level) is not :clear { distance = ahead }
  }

  distance
}

// The moorings whose craft are there now, so that those of other days cost no time.
pub type MooredCraft {
  in_place: List<Mooring> = [],
  // None comes or goes before this time.
  next_change: Int = 0,
}

pub fn MooredCraft.new() -> MooredCraft { MooredCraft {} }

// Each call has the same list, and a time that's no earlier than the last.
pub fn MooredCraft.update(edit self, all: [Mooring], now: Int) {
  if now < @next_change { return }

  @in_place = all.filter(mooring => mooring.start <= now < mooring.end)
  @next_change = Int.max_value()
  for mooring in all {
    if mooring.start > now { @next_change = min(@next_change, mooring.start) }
    if mooring.end > now { @next_change = min(@next_change, mooring.end) }
  }
}

// Cuts a second's move short, so that it either keeps to a mooring's speed or stays clear of it.
// It goes by the craft that the last `update` found in place.
pub fn MooredCraft.slow_down(self, boat: Position, wanted: Int) -> Int {
  claim result <= wanted

  var distance = wanted
  for mooring in @in_place {
    one_end = boat.distance_to(centimeters(mooring.from))
    other_end = boat.distance_to(centimeters(mooring.to))
    if max(one_end, other_end) > 0 {
      distance = min(distance, max(min(one_end, other_end), mooring.speed))
    }
  }

  distance
}
