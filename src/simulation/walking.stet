// Takes riders along a closed section on foot, from pier to pier.

part of simulation

// Whoever has taken to a footpath since `before` was allowed to, and its section was closed then.
spec fn Simulation.has_fair_walks(self, before: Simulation) -> Bool {
  // This doesn't call `lets_riders_walk`, so that it checks that too.
  may_walk = @rule.shuttle and @rule.walk_speed > 0
  @footpaths.size == before.footpaths.size and every pier: Int {
    every heading: Heading {
      index = platform_at(pier, heading)
      if @footpaths.get(index) is some(footpath) {
        (may_walk and leads_into_flood(@scenario, pier, heading, before.now))
          or every rider: Rider {
            footpath.count_of(rider) <= before.footpaths[index].count_of(rider)
          }
      }
    }
  }
}

// Those who reach a pier do so first, so that they can walk on in the same second.
fn Simulation.move_walkers(edit self) {
  proved require @rule.lets_riders_walk()
  claim @has_fair_walks(old self)

  for pier in 0..@scenario.piers.size {
    invariant @has_fair_walks(old self)

    for heading in Heading.all { @end_walk(pier, heading) }
  }

  for pier in 0..@scenario.piers.size {
    for heading in Heading.all {
      is_empty = @platforms[platform_index(pier, heading)].queue.riders.is_empty()
      if not is_empty and @is_way_closed(pier, heading) { @start_walk(pier, heading) }
    }
  }
}

// The next second in which a party reaches a pier, or the water changes and may close a section.
// If there's none before `limit`, it's that.
fn Simulation.next_walking_event(self, limit: Int) -> Int {
  claim result <= limit

  var next = limit
  for footpath in @footpaths {
    if footpath.parties.first() is some(party) { next = min(next, party.due_at) }
  }

  readings = @scenario.water_levels
  past = readings.partition_point(reading => reading.start < @now)
  if readings.get(past) is some(reading) { min(next, reading.start) } else { next }
}

// Everyone who's queuing at a pier to go this way sets off for the next.
fn Simulation.start_walk(edit self, pier: Int, heading: Heading) {
  proved require @rule.walk_speed > 0
  proved require @rule.shuttle and leads_into_flood(@scenario, pier, heading, @now)
  claim @has_fair_walks(old self)

  // Those who set off are just the riders in that queue.
  claim every rider: Rider {
    queue = (old @platforms)[platform_at(pier, heading)].queue
    count_walking(@footpaths, rider) == count_walking(old @footpaths, rider) + queue.count_of(rider)
  }

  (from, to) = (@scenario.piers[pier].at, @scenario.piers[pier + heading.step()].at)
  seconds = heading.distance(centimeters(from), centimeters(to)).ceil_div(@rule.walk_speed)
  index = platform_index(pier, heading)
  spec queued = @platforms[index].queue.riders.into_list()
  proof queue_is_as_drawn(self, index)
  for done, rider in @platforms[index].queue.riders {
    invariant have_set_off(queued[..done], old @journeys, @journeys)

    @journeys[rider.id].is_walking = true
    @journeys[rider.id].has_walked = true
  }

  @footpaths[index].set_off(edit @platforms[index].queue, @now + seconds)
}

// Anyone who set off this way from a pier, and is due at the next, arrives or joins its queue.
fn Simulation.end_walk(edit self, pier: Int, heading: Heading) {
  claim @has_fair_walks(old self)

  // Nobody is counted as arriving at another pier than their own.
  claim every id, before in old @journeys {
    @journeys[id].arrived_at == before.arrived_at
      or @riders[id].destination == pier + heading.step()
  }

  walkers = @footpaths[platform_index(pier, heading)].arrive(@now)
  if walkers.is_empty() { return }

  reached = pier + heading.step()
  prove every rider in walkers {
    @riders.get(rider.id) == rider
      and walkers.count_of(rider) == 1
      and @journeys.get(rider.id) is some(journey)
      and journey.is_walking
  }

  for done, rider in walkers {
    invariant have_reached(reached, walkers[..done], old self, @journeys)

    @journeys[rider.id].is_walking = false
    if rider.destination == reached { @journeys[rider.id].arrived_at = @now }
  }

  going_on = walkers.filter(rider => rider.destination != reached)
  @platforms[platform_index(reached, heading)].queue.join_all(going_on)
}
