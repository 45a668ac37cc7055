// Runs a scenario one second at a time, and gives each boat its turn in every second.

part of simulation

fn Simulation.tick(edit self) {
  spec before = old @traffic.water.boats

  claim @now == old @now + 1

  // A wait is the number of seconds that its rider has spent in queues or on foot.
  claim every id, rider in @riders {
    @wait_of(id)
      == (old self).wait_of(id) + count_queued(@platforms, rider) + count_walking(@footpaths, rider)
  }

  // A second's moves happen together, so no two boats use the same narrow water in one, unless
  // they're going the same way and end it at the scenario's spacing.
  claim every i, one in @traffic.water.boats {
    every j, another in @traffic.water.boats {
      every at: Int {
        if i != j
            and @scenario.is_too_narrow(at)
            and is_between(at, before[i].at, one.at)
            and is_between(at, before[j].at, another.at) {
          one.heading == another.heading
            and max(one.at - another.at, another.at - one.at) >= @scenario.handling.spacing * 100
        }
      }
    }
  }

  // Whatever moves a boat in this second, it fits under each bridge on its way.
  claim every id in 0..@vessels.size { @has_cleared_bridges(old self, id, old @now) }

  // Nobody takes to a footpath unless the rule lets them, and its section is closed in this second.
  claim @has_fair_walks(old self)

  // No boat is turned early without the dispatcher's say.
  claim before Simulation.turn_early(_, boat) {
    last Simulation.should_turn_early(_, boat) returned true
  }

  @traffic.begin_second()
  @update_running()
  @admit_riders()
  if @rule.lets_riders_walk() { @move_walkers() }

  order = copy @running
  earlier_calls = @calls.size
  for done, boat in order {
    invariant every id in @running { is_running(@scenario, @calls, id, @now) }
    invariant every id in 0..@vessels.size { @has_moved_safely(old self, id) }
    invariant every id in order[..done] {
      not @is_free(id) or (@vessels[id].is_at_pier() and @vessels[id].call >= earlier_calls)
    }

    if @is_arriving(boat) { @dock(boat) } else { @use_second(boat) }
  }

  // Docking may take no time, so those that have just come get their turn too, after the rest.
  for call in earlier_calls..@calls.size {
    invariant every id in @running { is_running(@scenario, @calls, id, @now) }
    invariant every id in 0..@vessels.size { @has_moved_safely(old self, id) }
    invariant every id in @running {
      not @is_free(id) or (@vessels[id].is_at_pier() and @vessels[id].call >= call)
    }

    @use_second(@calls[call].boat)
  }

  prove every id in 0..@riders.size { @wait_of(id) == (old self).wait_of(id) }
  prove if @running.first() is some(boat) {
    is_running(@scenario, @calls, boat, @now) and has_service(@scenario, @calls, @now)
  }

  @now += 1
  if @running.is_empty() { @service_since = @now }
}

fn Simulation.is_free(self, boat: Size) -> Bool { @vessels[boat].busy_until_ms < (@now + 1) * 1000 }

fn Simulation.use_second(edit self, boat: Size) {
  require boat < @vessels.size
  claim not @is_free(boat) and @leaves_others_alone(old self, boat)
  claim @has_cleared_bridges(old self, boat, @now)
  claim (old self).is_free(boat) or identical(self, old self)

  while @is_free(boat) {
    invariant @has_moved_safely(old self, boat)
    invariant (old self).is_free(boat) or identical(self, old self)
    decreases @steps_left(boat)

    @act(boat)
  }
}

// Has a boat that's free do its next thing.
fn Simulation.act(edit self, boat: Size) {
  proved require @is_free(boat)
  claim @leaves_others_alone(old self, boat)
  claim @steps_left(boat) < (old self).steps_left(boat)

  match @vessels[boat].activity {
    :not_started | :sailing => @sail(boat)
    :tied_up => @vessels[boat].busy_until_ms = (@now + 1) * 1000
    :unloading | :boarding if @can_tie_up(boat) => @tie_up(boat)
    :unloading => @finish_unloading(boat)
    :boarding if @must_stop_for_water(boat) => @stop_for_water(boat)
    :boarding if @has_finished(boat) => @depart(boat)
    :boarding => if not @board_one(boat) { @hold_or_depart(boat) }
  }
}

// The most things that a boat could still do in this second, if none of them took any time.
spec fn Simulation.steps_left(self, boat: Int) -> Int {
  vessel = @vessels.get(boat) else return 0
  if vessel.busy_until_ms >= (@now + 1) * 1000 { return 0 }
  heading = @traffic.water.boats[boat].heading
  is_stopped = @rule.shuttle
    and ends_section(@scenario, vessel.pier)
    and leads_into_flood(@scenario, vessel.pier, heading, @now)

  // Sailing is two steps: to lower the canopy, and to move, which takes the rest of the second.
  // Each earlier stage of a call adds one, except that boarding adds one for each rider.
  from_sailing = 2
  from_casting_off = 1 + from_sailing
  from_boarding_empty = vessel.cabin.limit + from_casting_off
  from_turning_for_water = 1 + from_boarding_empty
  from_putting_ashore = 1 + from_turning_for_water
  from_unloading = 1 + from_putting_ashore

  match vessel.activity {
    :unloading => from_unloading
    :boarding if is_stopped and not vessel.cabin.riders.is_empty() => from_putting_ashore
    :boarding if is_stopped => from_turning_for_water
    :boarding => from_boarding_empty - vessel.cabin.riders.size
    :not_started | :sailing => if vessel.is_canopy_down { from_sailing - 1 } else { from_sailing }
    :tied_up => 1
  }
}

spec fn Simulation.leaves_others_alone(self, before: Simulation, boat: Int) -> Bool {
  @now == before.now
    and @calls.size == before.calls.size
    and (every id, other in before.vessels { id == boat or @vessels.get(id) == other })
    and every id, other in before.traffic.water.boats {
      id == boat or @traffic.water.boats.get(id) == other
    }
}

// The milliseconds that have been added to a boat's time.
spec fn Simulation.delay_since(self, before: Simulation, boat: Int) -> Int {
  (@vessels.get(boat)?.busy_until_ms else 0) - (before.vessels.get(boat)?.busy_until_ms else 0)
}
