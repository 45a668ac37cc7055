// Divides the canal at its turning piers, and says which parts high water closes.

import ./obstacles { Canopy, latest_level }
import ./scenario { Scenario }
import ./units { Centimeters, Heading, WaterHeight, centimeters }

// Whether a section lies this way from a pier, and at this time has a bridge that boats can't fit
// under with the canopy down.
pub spec fn leads_into_flood(canal: Scenario, pier: Int, heading: Heading, now: Int) -> Bool {
  leg = if heading is :outbound { pier } else { pier - 1 }
  top = latest_level(canal.water_levels, now) + canal.canopy.lowered
  0 <= leg < canal.piers.size - 1 and any bridge in canal.bridges {
    top >= bridge.clearance and shares_section(canal, leg, bridge.at)
  }
}

// No turning pier comes between a leg and this place.
pub spec fn shares_section(canal: Scenario, leg: Int, at: Int) -> Bool {
  every index, pier in canal.piers {
    if ends_section(canal, index) {
      if index <= leg { pier.at < at } else { at < pier.at }
    }
  }
}

pub spec fn ends_section(canal: Scenario, index: Int) -> Bool {
  canal.piers.get(index) is some(pier)
    and (pier.can_turn or index == 0 or index == canal.piers.size - 1)
}

// The water from one turning pier to the next.
pub data Section {
  first_pier: Int,
  last_pier: Int,
  // That of its lowest bridge, if it has any.
  clearance: Centimeters?,
}

pub fn Section.is_closed(self, canopy: Canopy, level: WaterHeight) -> Bool {
  @clearance is some(lowest) and level + canopy.lowered >= lowest
}

// Whether this is the section that a leg is part of.
pub spec fn Section.is_section_of(self, canal: Scenario, leg: Int) -> Bool {
  0 <= @first_pier <= leg < @last_pier < canal.piers.size
    and ends_section(canal, @first_pier)
    and ends_section(canal, @last_pier)
    and (every index in @first_pier + 1..@last_pier { not ends_section(canal, index) })
    and is_lowest(@clearance, canal, canal.piers[@first_pier].at, canal.piers[@last_pier].at)
}

spec fn is_lowest(clearance: Centimeters?, canal: Scenario, from: Int, to: Int) -> Bool {
  (every bridge in canal.bridges {
    if from < bridge.at < to { clearance is some(least) and least <= bridge.clearance }
  })
    and if clearance is some(least) {
      any bridge in canal.bridges { from < bridge.at < to and bridge.clearance == least }
    } else {
      true
    }
}

pub spec fn are_sections_of(sections: [Section], canal: Scenario) -> Bool {
  sections.size == canal.piers.size - 1
    and every leg, section in sections { section.is_section_of(canal, leg) }
}

// A leg joins two neighboring piers, and has the lower one's number. This is the one that a boat
// or a rider would take from a pier. Going outward from an end, it's out of range.
pub fn leg_ahead(pier: Int, heading: Heading) -> Int {
  if heading is :outbound { pier } else { pier - 1 }
}

// The section that each leg is part of.
pub fn find_sections(canal: Scenario) -> List<Section> {
  proved require canal.makes_sense()
  claim are_sections_of(result, canal)

  var sections = List<Section>()
  for last_pier in 1..canal.piers.size {
    invariant sections.size < last_pier and ends_section(canal, sections.size)
    invariant every index in sections.size + 1..last_pier { not ends_section(canal, index) }

    if not canal.is_turning_pier(last_pier) { continue }
    first_pier = sections.size
    clearance = lowest_clearance(canal, first_pier, last_pier)
    sections.grow_to(last_pier, Section { first_pier, last_pier, clearance })
  }

  sections
}

fn lowest_clearance(canal: Scenario, first_pier: Int, last_pier: Int) -> Centimeters? {
  proved require 0 <= first_pier < last_pier < canal.piers.size
  claim is_lowest(result, canal, canal.piers[first_pier].at, canal.piers[last_pier].at)

  (from, to) = (canal.piers[first_pier].at, canal.piers[last_pier].at)
  canal.bridges.filter(bridge => from < bridge.at < to).map(bridge => bridge.clearance).min()
}

// The water round a pier, as far as the nearest bridge each way that no boat fits under.
pub data Reach {
  // In centimeters. Both are just outside it.
  from: Int,
  to: Int,
  // Its outermost turning piers, which boats shuttle between. If it has none, these are reversed.
  first_pier: Int,
  last_pier: Int,
}

// Whether a boat with its canopy down fits under each bridge between two points, or at either.
pub spec fn is_clear(canal: Scenario, level: Int, a: Int, b: Int) -> Bool {
  every bridge in canal.bridges {
    if min(a, b) <= bridge.at * 100 <= max(a, b) { level + canal.canopy.lowered < bridge.clearance }
  }
}

// Whether this is a pier's reach, at this level.
pub spec fn Reach.is_reach_of(self, canal: Scenario, pier: Int, level: Int) -> Bool {
  0 <= pier < canal.piers.size
    and @from < canal.piers[pier].at * 100 < @to
    and (every bridge in canal.bridges {
      if @from < bridge.at * 100 < @to { level + canal.canopy.lowered < bridge.clearance }
    })
    and (@from < canal.piers[0].at * 100 or is_blocked_at(canal, level, @from))
    and (@to > canal.piers[canal.piers.size - 1].at * 100 or is_blocked_at(canal, level, @to))
    and ends_section(canal, @first_pier)
    and ends_section(canal, @last_pier)
    and every index, each in canal.piers {
      if ends_section(canal, index) {
        (index >= @first_pier) == (each.at * 100 > @from)
          and (index <= @last_pier) == (each.at * 100 < @to)
      }
    }
}

spec fn is_blocked_at(canal: Scenario, level: Int, at: Int) -> Bool {
  any bridge in canal.bridges {
    bridge.at * 100 == at and level + canal.canopy.lowered >= bridge.clearance
  }
}

pub fn find_reach(canal: Scenario, pier: Int, level: WaterHeight) -> Reach {
  proved require canal.makes_sense() and canal.has_pier(pier)
  claim result.is_reach_of(canal, pier, level)

  var from = canal.first_end() - 1, to = canal.last_end() + 1
  for done, bridge in canal.bridges {
    invariant from < canal.piers[pier].at * 100 < to
    invariant from < canal.first_end() or is_blocked_at(canal, level, from)
    invariant to > canal.last_end() or is_blocked_at(canal, level, to)
    invariant every seen in canal.bridges[..done] {
      if from < seen.at * 100 < to { level + canal.canopy.lowered < seen.clearance }
    }

    if bridge.headroom(canal.canopy, level) is not :blocked { continue }
    at = centimeters(bridge.at)
    if bridge.at < canal.piers[pier].at { from = max(from, at) } else { to = min(to, at) }
  }

  var first_pier = 0, last_pier = canal.piers.size - 1
  while centimeters(canal.piers[first_pier].at) <= from or not canal.is_turning_pier(first_pier) {
    invariant every index, each in canal.piers {
      if index < first_pier and ends_section(canal, index) { each.at * 100 <= from }
    }

    first_pier += 1
  }

  while centimeters(canal.piers[last_pier].at) >= to or not canal.is_turning_pier(last_pier) {
    invariant every index, each in canal.piers {
      if index > last_pier and ends_section(canal, index) { each.at * 100 >= to }
    }

    last_pier -= 1
  }

  Reach { from, to, first_pier, last_pier }
}
