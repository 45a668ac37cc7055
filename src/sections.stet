// Divides the canal at its turning piers, and says which parts high water closes.

import ./obstacles { Canopy }
import ./scenario { Scenario }
import ./units { Centimeters, Heading, WaterHeight }

// The water from one turning pier to the next.
pub data Section {
  first_pier: Int,
  last_pier: Int,
  // That of its lowest bridge, if it has any.
  clearance: Centimeters?,
}

pub fn Section.is_closed(self, canopy: Canopy, level: WaterHeight) -> Bool {
  @clearance is some(lowest) and level + canopy.lowered >= lowest
}

// A leg joins two neighboring piers, and has the lower one's number. This is the one that a boat
// or a rider would take from a pier. Going outward from an end, it's out of range.
pub fn leg_ahead(pier: Int, heading: Heading) -> Int {
  if heading is :outbound { pier } else { pier - 1 }
}

// The section that each leg is part of.
pub fn find_sections(canal: Scenario) -> List<Section> {
  proved require canal.makes_sense()

  var sections = List<Section>()
  for last_pier in 1..canal.piers.size {
    if not canal.is_turning_pier(last_pier) { continue }
    first_pier = sections.size
    clearance = lowest_clearance(canal, first_pier, last_pier)
    sections.grow_to(last_pier, Section { first_pier, last_pier, clearance })
  }

  sections
}

fn lowest_clearance(canal: Scenario, first_pier: Int, last_pier: Int) -> Centimeters? {
  (from, to) = (canal.piers[first_pier].at, canal.piers[last_pier].at)
  canal.bridges.filter(bridge => from < bridge.at < to).map(bridge => bridge.clearance).min()
}
