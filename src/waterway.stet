// Where the boats are. Only this module moves one, so its claims cover every move.

import ./narrows { Narrow, is_narrow }
import ./units { Heading }

// `at` is in centimeters along the canal.
pub data Position { at: Int, heading: Heading }

pub type Waterway {
  pub readonly narrows: List<Narrow>,
  // The least distance, in centimeters, between two boats in one narrow.
  pub readonly spacing: Int,
  pub readonly boats: List<Position>,
  // Where each boat was when this second began. A second's moves happen together, so a boat that
  // comes out of a narrow has the use of it until the next.
  pub readonly starts: List<Int>,
  // Those that are in a narrow, or have moved in this second or the last. No other can be in a
  // boat's way, so the rest cost no time, however many there are.
  under_way: List<Size>,
  // For each boat, whether it's one of those.
  is_under_way: List<Bool>,
}
  claim @spacing > 0 and @starts.size == @boats.size
  claim every i, boat in @boats {
    if boat.heading is :outbound { @starts[i] <= boat.at } else { boat.at <= @starts[i] }
  }
  claim @is_under_way.size == @boats.size and every i in @under_way { i < @boats.size }
  claim every i, boat in @boats {
    if @is_under_way[i] {
      @under_way.has(i)
    } else {
      @starts[i] == boat.at and not is_narrow(@narrows, boat.at)
    }
  }
  claim every narrow in @narrows { is_single_file(narrow, @boats, @starts, @spacing) }
  claim every method { @narrows == old @narrows and @spacing == old @spacing }

// The boats that have been in a narrow this second all head the same way, and keep their distance.
spec fn is_single_file(narrow: Narrow, boats: [Position], starts: [Int], spacing: Int) -> Bool {
  starts.size == boats.size and every i, a in boats {
    every j, b in boats {
      if i != j and narrow.overlaps(starts[i], a.at) and narrow.overlaps(starts[j], b.at) {
        a.heading == b.heading and (a.at - b.at >= spacing or b.at - a.at >= spacing)
      }
    }
  }
}

pub fn Waterway.new(
  take narrows: List<Narrow>,
  spacing: Int,
  take boats: List<Position>,
) -> Waterway {
  require spacing > 0
  require boats.all(boat => not is_narrow(narrows, boat.at))

  starts = boats.map(boat => boat.at)
  Waterway { narrows, spacing, boats, starts, under_way: [], is_under_way: boats.map(_ => false) }
}

pub fn Waterway.begin_second(edit self) {
  claim @boats == old @boats and every i, boat in @boats { @starts[i] == boat.at }

  for i in @under_way {
    @is_under_way[i] = @boats[i].at != @starts[i] or is_narrow(@narrows, @boats[i].at)
    @starts[i] = @boats[i].at
  }

  @under_way.retain(i => @is_under_way[i])
}

// Moves a boat forward by `wanted` centimeters, or as far as the other boats allow. Without
// `inline`, a run takes 5% longer.
pub inline fn Waterway.advance(edit self, boat: Size, wanted: Int) {
  require boat < @boats.size and wanted >= 0
  claim @is_after_move(old self, boat, wanted)

  distance = @free_distance(boat, wanted)
  @boats[boat].at += if @boats[boat].heading is :outbound { distance } else { -distance }
  if distance > 0 and not @is_under_way[boat] {
    @is_under_way[boat] = true
    @under_way.push(boat)
  }
}

// Just one boat has moved. It went forward by no more than `wanted`, and didn't draw level with a
// boat that's in a narrow, or get past one.
pub spec fn Waterway.is_after_move(self, before: Waterway, boat: Int, wanted: Int) -> Bool {
  start = before.boats.get(boat) else return false
  end = @boats.get(boat) else return false
  gone = if start.heading is :outbound { end.at - start.at } else { start.at - end.at }
  end.heading == start.heading
    and 0 <= gone <= wanted
    and @boats.size == before.boats.size
    and every i, other in before.boats {
      if i != boat {
        @boats[i] == other
          and not (is_narrow(@narrows, other.at) and is_between(other.at, start.at, end.at))
      }
    }
}

pub spec fn is_between(at: Int, a: Int, b: Int) -> Bool { min(a, b) <= at <= max(a, b) }

pub fn Waterway.turn(edit self, boat: Size) {
  require boat < @boats.size
  require not is_narrow(@narrows, @boats[boat].at) and @boats[boat].at == @starts[boat]

  @boats[boat].heading = @boats[boat].heading.opposite()
}

fn Waterway.free_distance(self, boat: Size, wanted: Int) -> Int {
  require boat < @boats.size and wanted >= 0
  claim 0 <= result <= wanted
  claim every narrow in @narrows { @keeps_clear(boat, result, narrow) }

  mover = @boats[boat]
  var distance = wanted
  for narrow in @narrows {
    if mover.heading.distance(@starts[boat], narrow.exit(mover.heading)) > 0
        and mover.distance_to(narrow.entrance(mover.heading)) < distance {
      distance = @free_distance_in(narrow, boat, distance)
    }
  }

  distance
}

fn Waterway.free_distance_in(self, narrow: Narrow, boat: Size, wanted: Int) -> Int {
  require boat < @boats.size and wanted >= 0
  proved require @narrows.has(narrow)
  claim 0 <= result <= wanted
  claim @keeps_clear(boat, result, narrow)

  mover = @boats[boat]
  to_entrance = max(mover.distance_to(narrow.entrance(mover.heading)), 0)
  var distance = wanted
  for done, i in @under_way {
    invariant every seen in @under_way[..done] {
      if seen != boat and narrow.overlaps(@starts[seen], @boats[seen].at) {
        gap = mover.distance_to(@boats[seen].at)
        if @boats[seen].heading != mover.heading {
          distance <= to_entrance
        } else {
          gap <= 0 or distance <= max(gap - @spacing, to_entrance)
        }
      }
    }

    other = @boats[i]
    if i == boat or not narrow.overlaps(@starts[i], other.at) { continue }
    ahead = mover.distance_to(other.at)
    if other.heading != mover.heading {
      distance = min(distance, to_entrance)
    } else if ahead > 0 {
      distance = min(distance, max(ahead - @spacing, to_entrance))
    }
  }

  distance
}

// Whether going this far, if the boat will then have been in the narrow this second, keeps it in
// single file with the others that have.
spec fn Waterway.keeps_clear(self, boat: Int, distance: Int, narrow: Narrow) -> Bool {
  mover = @boats.get(boat) else return false
  end = if mover.heading is :outbound { mover.at + distance } else { mover.at - distance }
  (low, high) = (min(mover.at, end), max(mover.at, end))
  uses_it = min(@starts[boat], end) < narrow.to and narrow.from < max(@starts[boat], end)
  every i, other in @boats {
    if i != boat and uses_it and narrow.overlaps(@starts[i], other.at) {
      other.heading == mover.heading and (other.at >= high + @spacing or other.at <= low - @spacing)
    }
  }
}

// How far a point lies ahead of the boat. It's negative if the point is behind.
pub fn Position.distance_to(self, point: Int) -> Int { @heading.distance(@at, point) }

// How far a boat goes to get to another position, if it turns only at these two points.
pub fn Position.distance_round(self, to: Position, first: Int, last: Int) -> Int {
  // The distance to the last point falls all through a round trip, being negative on the way back.
  (@distance_to(last) - to.distance_to(last)).floor_mod(2 * (last - first))
}
