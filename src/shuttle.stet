// Keeps boats running on each side of a closed section.

part of simulation

// Whether the section that lies this way from a pier is closed now. None is, without Shuttle.
fn Simulation.is_way_closed(self, pier: Int, heading: Heading) -> Bool {
  section = @sections.get(leg_ahead(pier, heading)) else return false
  section.is_closed(@scenario.canopy, level_at(@scenario.water_levels, @now))
}

// Between turning piers a boat carries on, as far as the bridge.
fn Simulation.must_stop_for_water(self, boat: Size) -> Bool {
  pier = @vessels[boat].pier
  @is_way_closed(pier, @heading(boat)) and @scenario.is_turning_pier(pier)
}

// Empties a boat, and turns it if the way behind is open. One that's empty and can't turn waits for
// a second.
fn Simulation.stop_for_water(edit self, boat: Size) {
  proved require @vessels[boat].activity is :boarding and @must_stop_for_water(boat)

  (pier, call) = (@vessels[boat].pier, @vessels[boat].call)
  was_empty = @vessels[boat].cabin.riders.is_empty()
  @put_ashore(boat)

  is_between_ends = 0 < pier < @scenario.piers.size - 1
  if is_between_ends and not @is_way_closed(pier, @heading(boat).opposite()) {
    @calls[call].turned_for_water = true
    @turn(boat)
  } else if was_empty {
    @calls[call].waited_for_water += 1
    @vessels[boat].busy_until_ms += 1000
  }
}
