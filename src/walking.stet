// Takes riders along a closed section on foot, from pier to pier.

part of simulation

// Those who reach a pier do so first, so that they can walk on in the same second.
fn Simulation.move_walkers(edit self) {
  proved require @rule.shuttle and @rule.walk_speed > 0

  for pier in 0..@scenario.piers.size {
    for heading in Heading.all { @end_walk(pier, heading) }
  }

  for pier in 0..@scenario.piers.size {
    for heading in Heading.all {
      is_empty = @platforms[platform_index(pier, heading)].queue.riders.is_empty()
      if not is_empty and @is_way_closed(pier, heading) { @start_walk(pier, heading) }
    }
  }
}

// Everyone who's queuing at a pier to go this way sets off for the next.
fn Simulation.start_walk(edit self, pier: Int, heading: Heading) {
  proved require @rule.walk_speed > 0

  (from, to) = (@scenario.piers[pier].at, @scenario.piers[pier + heading.step()].at)
  seconds = heading.distance(centimeters(from), centimeters(to)).ceil_div(@rule.walk_speed)
  index = platform_index(pier, heading)
  for rider in @platforms[index].queue.riders {
    @journeys[rider.id].is_walking = true
    @journeys[rider.id].has_walked = true
  }

  @footpaths[index].set_off(edit @platforms[index].queue, @now + seconds)
}

// Anyone who set off this way from a pier, and is due at the next, arrives or joins its queue.
fn Simulation.end_walk(edit self, pier: Int, heading: Heading) {
  walkers = @footpaths[platform_index(pier, heading)].arrive(@now)
  if walkers.is_empty() { return }

  reached = pier + heading.step()
  for rider in walkers {
    @journeys[rider.id].is_walking = false
    if rider.destination == reached { @journeys[rider.id].arrived_at = @now }
  }

  going_on = walkers.filter(rider => rider.destination != reached)
  @platforms[platform_index(reached, heading)].queue.join_all(going_on)
}
