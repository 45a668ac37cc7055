// Keeps track of which boats are running, so that the others cost no time.

part of simulation

// Drops the boats that tied up in the last second, and adds those that start in this one.
fn Simulation.update_running(edit self) {
  @running.retain(boat => @vessels[boat].activity is not :tied_up)
  while @to_start.last() is some(boat) and @scenario.boats[boat].start <= @now {
    @running.push(boat)
    @to_start.pop()
  }

  // Of two boats at a pier, the one that came first boards first and leaves first.
  @running.sort_by(boat => (@vessels[boat].call, boat))
}
