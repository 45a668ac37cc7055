// A boat's call at a pier, from docking until it casts off.

part of simulation

fn Simulation.dock(edit self, boat: Size) {
  proved require @is_arriving(boat) and @running.has(boat)

  // Nobody is carried past their pier, or counted as arriving at another.
  claim every rider in @vessels[boat].cabin.riders { rider.destination != @vessels[boat].pier }
  claim every id, before in old @journeys {
    @journeys[id] == before or @riders[id].destination == @vessels[boat].pier
  }

  // Its call is the latest in the log, and no other boat is affected.
  claim @vessels[boat].is_at_pier() and @vessels[boat].call == old @calls.size
  claim every id, other in old @vessels { id == boat or @vessels[id] == other }

  claim @delay_since(old self, boat)
    == @scenario.handling.dock_time * 1000
      + (old @vessels[boat].cabin.riders.size - @vessels[boat].cabin.riders.size)
        * @scenario.handling.alight_time

  proof cabin_is_as_drawn(self, boat)
  heading = if @is_at_far_end(boat) { @heading(boat).opposite() } else { @heading(boat) }
  edit vessel = @vessels[boat]
  arrived = vessel.cabin.alight(vessel.pier)
  for done, rider in arrived {
    invariant have_stepped_off(arrived[..done], old @journeys, @journeys, @now, @now)

    @journeys[rider.id].step_off(@now)
    @journeys[rider.id].arrived_at = @now
  }

  handling = @scenario.handling
  vessel.activity = :unloading
  vessel.busy_until_ms += handling.dock_time * 1000 + arrived.size * handling.alight_time
  vessel.call = @calls.size
  @calls.push(Call { boat, pier: vessel.pier, heading, arrived_at: @now, alighted: arrived.size })
}

fn Simulation.finish_unloading(edit self, boat: Size) {
  proved require @vessels[boat].activity is :unloading
  claim @leaves_others_alone(old self, boat)

  // It takes no more time unless the boat turns.
  claim @delay_since(old self, boat)
    == if @heading(boat) == (old self).heading(boat) {
      0
    } else {
      @scenario.handling.turn_time * 1000
        + (old @vessels[boat].cabin.riders.size - @vessels[boat].cabin.riders.size)
          * @scenario.handling.alight_time
    }

  if @is_at_far_end(boat) { @turn(boat) } else if @should_turn_early(boat) { @turn_early(boat) }

  @vessels[boat].activity = :boarding
}

fn Simulation.put_ashore(edit self, boat: Size) {
  proved require @vessels[boat].is_at_pier()

  proof cabin_is_as_drawn(self, boat)
  edit platform = @platforms[@platform_of(boat)]
  edit vessel = @vessels[boat]
  aboard = vessel.cabin.riders.size
  for done, rider in vessel.cabin.riders {
    invariant have_stepped_off(vessel.cabin.riders[..done], old @journeys, @journeys, @now, none)

    @journeys[rider.id].step_off(@now)
  }

  vessel.cabin.put_ashore(edit platform.queue)
  vessel.busy_until_ms += aboard * @scenario.handling.alight_time
  @calls[vessel.call].put_ashore += aboard
}

fn Simulation.turn(edit self, boat: Size) {
  proved require @vessels[boat].activity is :unloading
    or (@vessels[boat].is_at_pier()
      and @rule.shuttle
      and @calls[@vessels[boat].call].turned_for_water)
  proved require not @scenario.is_too_narrow(@traffic.water.boats[boat].at)

  @traffic.turn(boat)
  @vessels[boat].busy_until_ms += @scenario.handling.turn_time * 1000
  @calls[@vessels[boat].call].heading = @traffic.position(boat).heading
}

// Returns false if nobody is waiting, or the boat is full.
fn Simulation.board_one(edit self, boat: Size) -> Bool {
  proved require @vessels[boat].activity is :boarding and not @has_finished(boat)
  claim result == (@vessels[boat].cabin.riders.size > old @vessels[boat].cabin.riders.size)
  claim @delay_since(old self, boat) == if result { @scenario.handling.board_time } else { 0 }

  platform = @platform_of(boat)
  edit vessel = @vessels[boat]
  rider = vessel.cabin.board(edit @platforms[platform].queue) else return false
  vessel.busy_until_ms += @scenario.handling.board_time
  @journeys[rider.id].aboard_since = @now
  @calls[vessel.call].boarded += 1
  true
}

fn Simulation.depart(edit self, boat: Size) {
  proved require @vessels[boat].activity is :boarding and not @must_stop_for_water(boat)
  proved require not @can_tie_up(boat)

  // The log and the pier both record it as of now, and the boat is free to sail at once.
  claim @calls[@vessels[boat].call].left_at == @now
  claim @calls[@vessels[boat].call].load == @vessels[boat].cabin.riders.size
  claim @platforms[(old self).platform_of(boat)].last_departure == Departure { boat, at: @now }
  claim @vessels[boat].activity is :sailing
  claim @vessels[boat].busy_until_ms == old @vessels[boat].busy_until_ms

  (next_pier, has_finished) = (@next_pier(boat), @has_finished(boat))
  edit platform = @platforms[@platform_of(boat)]
  edit vessel = @vessels[boat]
  edit call = @calls[vessel.call]
  call.left_at = @now
  if platform.last_departure is some(last) and last.at >= @service_since {
    call.headway = @now - last.at
  }

  call.load = vessel.cabin.riders.size
  call.left_behind = if has_finished { 0 } else { platform.queue.riders.size }
  platform.last_departure = Departure { boat, at: @now }
  platform.awaits_relief = false
  vessel.activity = :sailing
  vessel.pier = next_pier
}
