// Takes a boat out of service at its finish.

part of simulation

fn Simulation.has_finished(self, boat: Size) -> Bool { 0 < @scenario.boats[boat].finish <= @now }

// A boat that stayed at a pier in a narrow would block the canal.
fn Simulation.can_tie_up(self, boat: Size) -> Bool {
  @has_finished(boat)
    and @vessels[boat].cabin.riders.is_empty()
    and not is_narrow(@traffic.water.narrows, @traffic.position(boat).at)
}

fn Simulation.tie_up(edit self, boat: Size) {
  proved require @vessels[boat].is_at_pier() and @can_tie_up(boat)

  @calls[@vessels[boat].call].tied_up_at = @now
  @vessels[boat].activity = :tied_up
}
