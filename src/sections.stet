// Divides the canal at its turning piers, and says which parts high water closes.

import ./obstacles { Canopy }
import ./scenario { Scenario }
import ./units { Centimeters, Heading, WaterHeight, centimeters }

// The water from one turning pier to the next.
pub data Section {
  first_pier: Int,
  last_pier: Int,
  // That of its lowest bridge, if it has any.
  clearance: Centimeters?,
}

pub fn Section.is_closed(self, canopy: Canopy, level: WaterHeight) -> Bool {
  @clearance is some(lowest) and level + canopy.lowered >= lowest
}

// A leg joins two neighboring piers, and has the lower one's number. This is the one that a boat
// or a rider would take from a pier. Going outward from an end, it's out of range.
pub fn leg_ahead(pier: Int, heading: Heading) -> Int {
  if heading is :outbound { pier } else { pier - 1 }
}

// The section that each leg is part of.
pub fn find_sections(canal: Scenario) -> List<Section> {
  proved require canal.makes_sense()

  var sections = List<Section>()
  for last_pier in 1..canal.piers.size {
    if not canal.is_turning_pier(last_pier) { continue }
    first_pier = sections.size
    clearance = lowest_clearance(canal, first_pier, last_pier)
    sections.grow_to(last_pier, Section { first_pier, last_pier, clearance })
  }

  sections
}

fn lowest_clearance(canal: Scenario, first_pier: Int, last_pier: Int) -> Centimeters? {
  (from, to) = (canal.piers[first_pier].at, canal.piers[last_pier].at)
  canal.bridges.filter(bridge => from < bridge.at < to).map(bridge => bridge.clearance).min()
}

// The water round a pier, as far as the nearest bridge each way that no boat fits under.
pub data Reach {
  // In centimeters. Both are just outside it.
  from: Int,
  to: Int,
  // Its outermost turning piers, which boats shuttle between. If it has none, these are reversed.
  first_pier: Int,
  last_pier: Int,
}

pub fn find_reach(canal: Scenario, pier: Int, level: WaterHeight) -> Reach {
  proved require canal.makes_sense() and canal.has_pier(pier)

  var from = canal.first_end() - 1, to = canal.last_end() + 1
  for bridge in canal.bridges {
    if bridge.headroom(canal.canopy, level) is not :blocked { continue }
    at = centimeters(bridge.at)
    if bridge.at < canal.piers[pier].at { from = max(from, at) } else { to = min(to, at) }
  }

  var first_pier = 0, last_pier = canal.piers.size - 1
  while centimeters(canal.piers[first_pier].at) <= from or not canal.is_turning_pier(first_pier) {
    first_pier += 1
  }

  while centimeters(canal.piers[last_pier].at) >= to or not canal.is_turning_pier(last_pier) {
    last_pier -= 1
  }

  Reach { from, to, first_pier, last_pier }
}
