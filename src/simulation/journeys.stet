// Follows each rider from their start, through queues, boats and footpaths.

part of simulation

// What has become of one rider.
pub data Journey {
  // The seconds on boats that they've since left.
  time_aboard: Int = 0,
  aboard_since: Int? = none,
  arrived_at: Int? = none,
  is_walking: Bool = false,
  has_walked: Bool = false,
}

spec fn Journey.is_waiting(self) -> Bool {
  @aboard_since is none and @arrived_at is none and not @is_walking
}

// A rider is at most one of aboard, on foot and arrived.
spec fn Journey.is_at_one_stage(self) -> Bool {
  if @is_walking {
    @aboard_since is none and @arrived_at is none
  } else {
    @aboard_since is none or @arrived_at is none
  }
}

spec fn Journey.time_ridden(self, now: Int) -> Int { @time_aboard + now - (@aboard_since else now) }

fn Journey.step_off(edit self, now: Int) {
  boarded_at = @aboard_since.take() else panic("a rider in a cabin has boarded")
  @time_aboard += now - boarded_at
}

fn Simulation.admit_riders(edit self) {
  claim every rider in @riders[@journeys.size..] { rider.started_at > @now }

  while @journeys.size < @riders.size and @riders[@journeys.size].started_at <= @now {
    rider = @riders[@journeys.size]
    @platforms[platform_index(rider.origin, rider.heading())].queue.join(rider)
    @journeys.push(Journey {})
  }
}

// The seconds from a rider's original start until they arrived, or until now.
pub spec fn Simulation.journey_time_of(self, id: Int) -> Int {
  journey = @journeys.get(id) else return 0
  (journey.arrived_at else @now) - @riders[id].started_at
}

pub spec fn Simulation.wait_of(self, id: Int) -> Int {
  journey = @journeys.get(id) else return 0
  @journey_time_of(id) - journey.time_ridden(@now)
}

// The cabins hold each rider whose journey says that they're aboard, once, and nobody else.
spec fn match_cabins(journeys: [Journey], riders: [Rider], vessels: [Vessel]) -> Bool {
  every rider: Rider {
    is_aboard =
      journey_of(rider, riders, journeys) is some(journey) and journey.aboard_since is not none
    count_aboard(vessels, rider) == if is_aboard { 1 } else { 0 }
  }
}

// The same goes for the queues and those who are waiting.
spec fn match_queues(journeys: [Journey], riders: [Rider], platforms: [Platform]) -> Bool {
  every rider: Rider {
    is_waiting = journey_of(rider, riders, journeys) is some(journey) and journey.is_waiting()
    count_queued(platforms, rider) == if is_waiting { 1 } else { 0 }
  }
}

// The same goes for the footpaths and those who are walking.
spec fn match_footpaths(journeys: [Journey], riders: [Rider], footpaths: [Footpath]) -> Bool {
  every rider: Rider {
    is_walking = journey_of(rider, riders, journeys) is some(journey) and journey.is_walking
    count_walking(footpaths, rider) == if is_walking { 1 } else { 0 }
  }
}

// This is none if anything about the rider, such as their starting time, isn't as it was drawn.
spec fn journey_of(rider: Rider, riders: [Rider], journeys: [Journey]) -> Journey? {
  if riders.get(rider.id) == rider { journeys.get(rider.id) } else { none }
}

spec fn count_aboard(vessels: [Vessel], rider: Rider) -> Int {
  vessels.sum(vessel => vessel.cabin.riders.count_of(rider))
}

spec fn count_queued(platforms: [Platform], rider: Rider) -> Int {
  platforms.sum(platform => platform.queue.count_of(rider))
}

spec fn count_walking(footpaths: [Footpath], rider: Rider) -> Int {
  footpaths.sum(footpath => footpath.count_of(rider))
}
