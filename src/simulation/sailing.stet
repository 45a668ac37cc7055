// Moves a boat between piers, past moored craft, under bridges and through narrows.

part of simulation

fn Simulation.sail(edit self, boat: Size) {
  proved require @is_free(boat) and @vessels[boat].activity is :not_started | :sailing
  spec from = old @traffic.water.boats[boat].at
  spec was_down = old @vessels[boat].is_canopy_down

  // No other boat moves, and this one never draws level with one where the canal is too narrow.
  claim every id, other in old @traffic.water.boats {
    if id != boat {
      @traffic.water.boats[id] == other
        and not (@scenario.is_too_narrow(other.at)
          and is_between(other.at, from, @traffic.water.boats[boat].at))
    }
  }

  // It fits under each bridge that it goes by or moves off from, with its canopy as it was.
  claim every bridge in @scenario.bridges {
    to = @traffic.water.boats[boat].at
    height = if was_down { @scenario.canopy.lowered } else { @scenario.canopy.raised }
    if is_between(bridge.at * 100, from, to) and bridge.at * 100 != to {
      latest_level(@scenario.water_levels, @now) + height < bridge.clearance
    }
  }

  // No boat is made to give up its place at a narrow, unless it's this one and a bridge blocks it.
  claim before Traffic.give_way(_, stopped) {
    top = latest_level((old @scenario).water_levels, old @now) + (old @scenario).canopy.lowered
    stopped == boat and any bridge in (old @scenario).bridges {
      bridge.at * 100 == from and top >= bridge.clearance
    }
  }

  // Lowering the canopy keeps it from moving for the whole lowering time.
  claim if @vessels[boat].is_canopy_down and not was_down {
    @traffic.water.boats[boat].at == from
      and @vessels[boat].busy_until_ms
        == old @vessels[boat].busy_until_ms + @scenario.canopy.lowering_time * 1000
  }

  position = @traffic.position(boat)
  level = level_at(@scenario.water_levels, @now)
  headroom = headroom_at(@scenario.bridges, position.at, @scenario.canopy, level)
  if headroom is :tight and not @vessels[boat].is_canopy_down {
    @vessels[boat].is_canopy_down = true
    @vessels[boat].busy_until_ms += @scenario.canopy.lowering_time * 1000
    return
  }

  @vessels[boat].busy_until_ms += 1000
  if headroom is :blocked {
    @traffic.give_way(boat)
    return
  }

  @moored.update(@scenario.moorings, @now)
  var distance = min(@scenario.handling.speed, @distance_to_pier(boat))
  distance = @moored.slow_down(position, distance)
  distance = stop_for_bridges(@scenario.bridges, position, distance, @scenario.canopy, level)

  @traffic.sail(boat, distance)

  // The crew raises it again under way.
  if @traffic.position(boat) != position { @vessels[boat].is_canopy_down = false }
}

fn Simulation.is_arriving(self, boat: Size) -> Bool {
  @is_free(boat)
    and @vessels[boat].activity is :not_started | :sailing
    and @distance_to_pier(boat) == 0
}

fn Simulation.distance_to_pier(self, boat: Size) -> Int {
  @traffic.position(boat).distance_to(centimeters(@scenario.piers[@vessels[boat].pier].at))
}

// A boat that's making a call or has tied up is at its pier. One is in line for a narrow only on
// its way to a pier, and so never once it has tied up.
spec fn Vessel.is_in_place(self, canal: Scenario, traffic: Traffic, id: Int) -> Bool {
  at = traffic.water.boats.get(id)?.at else return false
  if traffic.is_in_line(id) {
    @activity is :not_started | :sailing
      and canal.piers.get(@pier) is some(pier)
      and at != pier.at * 100
  } else if @is_at_pier() or @activity is :tied_up {
    canal.piers.get(@pier) is some(pier) and at == pier.at * 100
  } else {
    true
  }
}

// Whether a boat fits under each bridge that it has gone by or moved off from since `before`.
spec fn Simulation.has_cleared_bridges(self, before: Simulation, boat: Int, now: Int) -> Bool {
  from = before.traffic.water.boats.get(boat)?.at else return false
  to = @traffic.water.boats.get(boat)?.at else return false
  canopy = @scenario.canopy
  could_be_down = before.vessels[boat].is_canopy_down or canopy.lowering_time == 0
  top = latest_level(@scenario.water_levels, now)
    + if could_be_down { canopy.lowered } else { canopy.raised }
  every bridge in @scenario.bridges {
    if is_between(bridge.at * 100, from, to) and bridge.at * 100 != to { top < bridge.clearance }
  }
}

// Two boats with no wide water at or between them head the same way, at the scenario's spacing.
pub proof fn narrows_are_single_file(run: Simulation, one: Size, another: Size) {
  spec boats = run.traffic.water.boats

  require one < boats.size, another < boats.size, one != another
  require boats[one].at <= boats[another].at
  require every at in boats[one].at..=boats[another].at { run.scenario.is_too_narrow(at) }

  claim boats[one].heading == boats[another].heading
  claim boats[another].at - boats[one].at >= run.scenario.handling.spacing * 100
}
