// Takes a boat out of service at its finish.

part of simulation

spec fn has_finished_by(canal: Scenario, boat: Int, time: Int) -> Bool {
  canal.boats.get(boat) is some(planned) and planned.finish != 0 and time >= planned.finish
}

// What the log may show of a boat that has finished, and of one that has tied up.
pub spec fn Call.heeds_finish(self, scenario: Scenario) -> Bool {
  is_idle = @boarded == 0 and @held == 0 and not @turned_early and not @turned_for_water
  (is_idle or not has_finished_by(scenario, @boat, @arrived_at))
    and (if @left_at is some(left) and has_finished_by(scenario, @boat, left) {
      @left_behind == 0 and (@load > 0 or not is_berth(scenario, @pier))
    } else {
      true
    })
    and if @tied_up_at is some(tied) {
      has_finished_by(scenario, @boat, tied) and @left_at is none and is_berth(scenario, @pier)
    } else {
      true
    }
}

// Whether other boats can go by one that lies at this pier.
spec fn is_berth(canal: Scenario, pier: Int) -> Bool {
  canal.piers.get(pier) is some(place) and not canal.is_too_narrow(place.at * 100)
}

// A boat that has tied up has finished, and is empty and outside the narrows.
spec fn Vessel.is_fairly_tied_up(
  self,
  canal: Scenario,
  traffic: Traffic,
  id: Int,
  now: Int,
) -> Bool {
  at = traffic.water.boats.get(id)?.at else return false
  @activity is not :tied_up
    or (has_finished_by(canal, id, now)
      and @cabin.riders.is_empty()
      and not canal.is_too_narrow(at))
}

// Everyone who's aboard a boat that had finished by `before` was aboard it then.
spec fn Simulation.has_no_late_boarding(self, before: Simulation) -> Bool {
  @vessels.size == before.vessels.size and every id, was in before.vessels {
    if has_finished_by(@scenario, id, before.now) {
      every rider in @vessels[id].cabin.riders { was.cabin.riders.has(rider) }
    }
  }
}

// Each boat that had tied up by `before` still is, and hasn't moved, turned or made another call.
spec fn Simulation.has_stayed_tied_up(self, before: Simulation) -> Bool {
  @vessels.size == before.vessels.size and every id, was in before.vessels {
    if was.activity is :tied_up {
      @vessels[id].activity is :tied_up
        and @vessels[id].call == was.call
        and @traffic.water.boats.get(id) == before.traffic.water.boats.get(id)
    }
  }
}

fn Simulation.has_finished(self, boat: Size) -> Bool {
  claim result == has_finished_by(@scenario, boat, @now)

  0 < @scenario.boats[boat].finish <= @now
}

// A boat that stayed at a pier in a narrow would block the canal.
fn Simulation.can_tie_up(self, boat: Size) -> Bool {
  @has_finished(boat)
    and @vessels[boat].cabin.riders.is_empty()
    and not is_narrow(@traffic.water.narrows, @traffic.position(boat).at)
}

fn Simulation.tie_up(edit self, boat: Size) {
  proved require @vessels[boat].is_at_pier() and @can_tie_up(boat)
  claim @vessels[boat].activity is :tied_up and @calls[@vessels[boat].call].tied_up_at == @now

  @calls[@vessels[boat].call].tied_up_at = @now
  @vessels[boat].activity = :tied_up
}
