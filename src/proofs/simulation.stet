// Steps in the proofs that riders who get off a boat or walk are all accounted for, that boats
// fit under bridges, and that none is due beyond one that would stop it.

part of simulation

proof fn cabin_is_as_drawn(run: Simulation, boat: Size) {
  spec aboard = run.vessels[boat].cabin.riders

  require boat < run.vessels.size

  claim every rider in aboard {
    run.riders.get(rider.id) == rider and aboard.count_of(rider) == 1
  }
}

// These riders' rides have ended, and no other journey has changed.
spec fn have_stepped_off(
  riders: [Rider],
  before: [Journey],
  after: [Journey],
  now: Int,
  arrived_at: Int?,
) -> Bool {
  after.size == before.size and every id, journey in before {
    if any rider in riders { rider.id == id } {
      journey.aboard_since is not none
        and after[id].aboard_since is none
        and after[id].arrived_at == arrived_at
        and after[id].time_aboard == journey.time_ridden(now)
    } else {
      after[id] == journey
    }
  }
}

proof fn queue_is_as_drawn(run: Simulation, platform: Int) {
  spec queued = run.platforms[platform].queue.riders.into_list()

  require 0 <= platform < run.platforms.size

  claim every rider in queued {
    run.riders.get(rider.id) == rider
      and queued.count_of(rider) == 1
      and run.journeys.get(rider.id) is some(journey)
      and journey.is_waiting()
  }
}

// These riders have set off on foot, and no other journey has changed.
spec fn have_set_off(riders: [Rider], before: [Journey], after: [Journey]) -> Bool {
  after.size == before.size and every id, journey in before {
    if any rider in riders { rider.id == id } {
      after[id] == Journey { ..journey, is_walking: true, has_walked: true }
    } else {
      after[id] == journey
    }
  }
}

// These riders have walked as far as a pier, and no other journey has changed.
spec fn have_reached(pier: Int, walkers: [Rider], before: Simulation, after: [Journey]) -> Bool {
  after.size == before.journeys.size and every id, journey in before.journeys {
    if any rider in walkers { rider.id == id } {
      arrived_at = if before.riders[id].destination == pier { some(before.now) } else { none }
      journey.is_walking and after[id] == Journey { ..journey, is_walking: false, arrived_at }
    } else {
      after[id] == journey
    }
  }
}

// Partway through a second, a boat that's still free has done nothing yet that takes time.
spec fn Simulation.has_moved_safely(self, before: Simulation, boat: Int) -> Bool {
  vessel = @vessels.get(boat) else return false
  was = before.vessels.get(boat) else return false
  @has_cleared_bridges(before, boat, @now)
    and if vessel.busy_until_ms < (@now + 1) * 1000 {
      @traffic.water.boats[boat].at == before.traffic.water.boats[boat].at
        and (vessel.is_canopy_down == was.is_canopy_down or @scenario.canopy.lowering_time == 0)
    } else {
      true
    }
}

// A boat has to pass just those bridges that are no farther from the pier than it is.
proof fn passes_nearer_bridges(run: Simulation, boat: Size, pier: Int, here: Position) {
  spec canal = run.scenario
  spec direct = canal.sailing_distance(run.traffic.water.boats[boat], here)
  spec distance = if direct == 0 and run.vessels[boat].pier != pier {
    canal.round_trip()
  } else {
    direct
  }

  require boat < run.vessels.size, 0 <= pier < canal.piers.size
  require here.at == canal.piers[pier].at * 100

  claim every bridge in canal.bridges {
    run.has_to_pass(boat, bridge.at * 100, pier, here.heading)
      == (canal.first_end() < bridge.at * 100 < canal.last_end()
        and run.distance_from(bridge, here) <= distance)
  }
}
