// Riders, and the queues and cabins that they move between.

import random
import ./units { Count, Heading, Seconds }

// So many riders turn up at one pier, bound for another, at random times from `start` to `end`,
// both included. Piers are numbered from 0.
pub data Flow { origin: Int, destination: Int, start: Seconds, end: Seconds, riders: Count }

// Nothing about a rider ever changes. `id` is their place in the list that `draw` returns.
pub data Rider { id: Int, origin: Int, destination: Int, started_at: Int }

pub fn Rider.heading(self) -> Heading {
  if @origin < @destination { :outbound } else { :inbound }
}

// Whether someone in a queue would stay ahead of one or more of these riders, if they joined it.
pub spec fn Rider.is_ahead_of_any(self, joining: [Rider]) -> Bool {
  any rider in joining { @started_at <= rider.started_at }
}

// Each is numbered by their place in the list, and the earliest come first.
pub spec fn are_in_order(riders: [Rider]) -> Bool {
  every id, rider in riders {
    rider.id == id and every earlier in riders[..id] { earlier.started_at <= rider.started_at }
  }
}

spec fn Flow.could_bring(self, rider: Rider) -> Bool {
  rider.origin == @origin
    and rider.destination == @destination
    and @start <= rider.started_at <= @end
}

// A run's riders, earliest first. Each flow has its own random stream, so that changing one
// leaves the others' riders as they were.
pub fn draw(demand: [Flow], seed: Int) -> List<Rider> {
  claim are_in_order(result)
  claim result.size == demand.sum(flow => flow.riders)
  claim every rider in result {
    any flow in demand { flow.could_bring(rider) }
  }

  var riders = List<Rider>()
  for index, flow in demand {
    var rng = random.stream(seed, index)
    for _ in 0..flow.riders {
      started_at = flow.start + rng.below(flow.end - flow.start + 1)
      riders.push(Rider { id: 0, origin: flow.origin, destination: flow.destination, started_at })
    }
  }

  riders.sort_by_int(rider => rider.started_at)
  for id, edit rider in riders { rider.id = id }
  riders
}

// Those who wait at one pier to go one way. Whoever started first is at the front.
pub type Queue { pub readonly riders: Deque<Rider> }
  claim every i in 1..@riders.size { @riders[i - 1].started_at <= @riders[i].started_at }

pub fn Queue.new() -> Queue { Queue { riders: Deque() } }

pub fn Queue.join(edit self, rider: Rider) {
  claim every someone: Rider {
    @count_of(someone) == (old self).count_of(someone) + if someone == rider { 1 } else { 0 }
  }

  var place = @riders.size
  while place > 0 and @riders[place - 1].started_at > rider.started_at { place -= 1 }
  @riders.insert(place, rider)
}

// The same as joining one by one, but quick even when one crowd has to go ahead of another.
pub fn Queue.join_all(edit self, joining: [Rider]) {
  claim every someone: Rider {
    @count_of(someone) == (old self).count_of(someone) + joining.count_of(someone)
  }

  in_order = joining.sorted_by(rider => rider.started_at)
  first = in_order.first() else return

  // Those who started later step aside, so that everyone can join at the back.
  var aside = List<Rider>()
  while @riders.last() is some(last) and last.started_at > first.started_at {
    invariant every someone: Rider {
      @count_of(someone) + aside.count_of(someone) == (old self).count_of(someone)
    }

    aside.push(last)
    @riders.pop_back()
  }

  for done, rider in in_order {
    invariant every someone: Rider {
      @count_of(someone) + aside.count_of(someone)
        == (old self).count_of(someone) + in_order[..done].count_of(someone)
    }

    while aside.last() is some(next) and next.started_at <= rider.started_at {
      invariant every someone: Rider {
        @count_of(someone) + aside.count_of(someone)
          == (old self).count_of(someone) + in_order[..done].count_of(someone)
      }

      @join(next)
      aside.pop()
    }

    @join(rider)
  }

  while aside.pop() is some(rider) {
    invariant every someone: Rider {
      @count_of(someone) + aside.count_of(someone)
        == (old self).count_of(someone) + joining.count_of(someone)
    }

    @join(rider)
  }
}

// Empties the queue, which keeps none of its memory, since a crowd may pass through many.
pub fn Queue.leave_all(edit self) -> List<Rider> {
  claim @riders.is_empty()
  claim every rider: Rider { result.count_of(rider) == (old self).count_of(rider) }

  replace(edit @riders, Deque()).into_list()
}

// How many would be ahead of the last of these riders, if they all joined.
pub fn Queue.count_ahead_of(self, joining: [Rider]) -> Int {
  claim result == @riders.count(waiting => waiting.is_ahead_of_any(joining))

  last = joining.max_by(rider => rider.started_at) else return 0
  ahead = @riders.size.partition_point(place => @riders[place].started_at <= last.started_at)
  spec queued = @riders.into_list()
  prove every place in ahead..queued.size { queued[place].started_at > last.started_at }
  prove every place, waiting in queued { waiting.is_ahead_of_any(joining) == (place < ahead) }
  proof count_join(queued[..ahead], queued[ahead..], waiting => waiting.is_ahead_of_any(joining))
  ahead
}

pub spec fn Queue.count_of(self, rider: Rider) -> Int { @riders.count(each => each == rider) }

// Those who are aboard one boat.
pub type Cabin { pub readonly limit: Count, pub readonly riders: List<Rider> }
  claim @riders.size <= @limit
  claim every method { @limit == old @limit }

pub fn Cabin.new(limit: Count) -> Cabin {
  claim result.limit == limit

  Cabin { limit, riders: [] }
}

pub fn Cabin.room(self) -> Int { @limit - @riders.size }

// Boards the rider at the front of the queue, if there's room.
pub fn Cabin.board(edit self, edit queue: Queue) -> Rider? {
  claim result == if old @riders.size < @limit { (old queue).riders.first() } else { none }
  claim are_same_riders(self, queue, old self, old queue)

  if @room() == 0 { return none }
  rider = try queue.riders.pop_front()
  @riders.push(rider)
  rider
}

// Lets off those whose journey ends at this pier.
pub fn Cabin.alight(edit self, pier: Int) -> List<Rider> {
  claim result == (old @riders).filter(rider => rider.destination == pier)
  claim @riders == (old @riders).filter(rider => rider.destination != pier)

  arrived = @riders.filter(rider => rider.destination == pier)
  @riders.retain(rider => rider.destination != pier)
  arrived
}

// Empties the boat short of its riders' piers. They go ahead of everyone who started after them.
pub fn Cabin.put_ashore(edit self, edit queue: Queue) {
  claim @riders.is_empty()
  claim are_same_riders(self, queue, old self, old queue)

  queue.join_all(@riders)
  @riders.clear()
}

// Nobody is lost or added, and nobody's starting time or destination has changed.
spec fn are_same_riders(
  cabin: Cabin,
  queue: Queue,
  cabin_before: Cabin,
  queue_before: Queue,
) -> Bool {
  every rider: Rider {
    cabin.riders.count_of(rider) + queue.count_of(rider)
      == cabin_before.riders.count_of(rider) + queue_before.count_of(rider)
  }
}
