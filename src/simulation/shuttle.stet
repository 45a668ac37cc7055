// Keeps boats running on each side of a closed section.

part of simulation

// Whether the section that lies this way from a pier is closed now. None is, without Shuttle.
fn Simulation.is_way_closed(self, pier: Int, heading: Heading) -> Bool {
  claim result == (@rule.shuttle and leads_into_flood(@scenario, pier, heading, @now))

  section = @sections.get(leg_ahead(pier, heading)) else return false
  section.is_closed(@scenario.canopy, level_at(@scenario.water_levels, @now))
}

// Between turning piers a boat carries on, as far as the bridge.
fn Simulation.must_stop_for_water(self, boat: Size) -> Bool {
  pier = @vessels[boat].pier
  @is_way_closed(pier, @heading(boat)) and @scenario.is_turning_pier(pier)
}

// Empties a boat, and turns it if the way behind is open, unless it has finished. One that's empty
// and can't turn waits for a second.
fn Simulation.stop_for_water(edit self, boat: Size) {
  proved require @vessels[boat].activity is :boarding and @must_stop_for_water(boat)
  proved require not @can_tie_up(boat)
  spec aboard = old @vessels[boat].cabin.riders
  spec arriving = old @heading(boat)

  claim @leaves_others_alone(old self, boat)

  // Its riders wait at this pier, and it never turns toward another closed section.
  claim every rider in aboard {
    @platforms[(old self).platform_of(boat)].queue.count_of(rider) > 0
  }

  claim @vessels[boat].cabin.riders.is_empty() and @vessels[boat].activity is :boarding
  claim @heading(boat) == arriving or not @must_stop_for_water(boat)

  // It takes the time to put them ashore and to turn, or else a second if there's nothing to do.
  claim if @heading(boat) == arriving and aboard.is_empty() {
    @delay_since(old self, boat) == 1000
  } else {
    turning = if @heading(boat) == arriving { 0 } else { @scenario.handling.turn_time * 1000 }
    @delay_since(old self, boat) == aboard.size * @scenario.handling.alight_time + turning
  }

  (pier, call) = (@vessels[boat].pier, @vessels[boat].call)
  was_empty = @vessels[boat].cabin.riders.is_empty()
  @put_ashore(boat)
  if @has_finished(boat) { return }

  is_between_ends = 0 < pier < @scenario.piers.size - 1
  if is_between_ends and not @is_way_closed(pier, @heading(boat).opposite()) {
    @calls[call].turned_for_water = true
    @turn(boat)
  } else if was_empty {
    @calls[call].waited_for_water += 1
    @vessels[boat].busy_until_ms += 1000
  }
}
