// Where the boats are. Only this module moves one, so its claims cover every move.

import ./narrows { Narrow, is_narrow }
import ./units { Heading }

// `at` is in centimeters along the canal.
pub data Position { at: Int, heading: Heading }

pub type Waterway {
  pub readonly narrows: List<Narrow>,
  // The least distance, in centimeters, between two boats in one narrow.
  pub readonly spacing: Int,
  pub readonly boats: List<Position>,
}
  claim @spacing > 0
  claim every narrow in @narrows { is_single_file(narrow, @boats, @spacing) }
  claim every method { @narrows == old @narrows and @spacing == old @spacing }

// The boats in a narrow all head the same way, and keep their distance.
spec fn is_single_file(narrow: Narrow, boats: [Position], spacing: Int) -> Bool {
  every i, a in boats {
    every j, b in boats {
      if i != j and narrow.has(a.at) and narrow.has(b.at) {
        a.heading == b.heading and (a.at - b.at >= spacing or b.at - a.at >= spacing)
      }
    }
  }
}

pub fn Waterway.new(
  take narrows: List<Narrow>,
  spacing: Int,
  take boats: List<Position>,
) -> Waterway {
  require spacing > 0
  require boats.all(boat => not is_narrow(narrows, boat.at))

  Waterway { narrows, spacing, boats }
}

// Moves a boat forward by `wanted` centimeters, or as far as the other boats allow.
pub fn Waterway.advance(edit self, boat: Size, wanted: Int) {
  require boat < @boats.size and wanted >= 0
  claim @is_after_move(old self, boat, wanted)

  distance = @free_distance(boat, wanted)
  @boats[boat].at += if @boats[boat].heading is :outbound { distance } else { -distance }
}

// Just one boat has moved. It went forward by no more than `wanted`, and didn't draw level with a
// boat that's in a narrow, or get past one.
pub spec fn Waterway.is_after_move(self, before: Waterway, boat: Int, wanted: Int) -> Bool {
  start = before.boats.get(boat) else return false
  end = @boats.get(boat) else return false
  gone = if start.heading is :outbound { end.at - start.at } else { start.at - end.at }
  end.heading == start.heading
    and 0 <= gone <= wanted
    and @boats.size == before.boats.size
    and every i, other in before.boats {
      if i != boat {
        @boats[i] == other
          and not (is_narrow(@narrows, other.at) and is_between(other.at, start.at, end.at))
      }
    }
}

pub spec fn is_between(at: Int, a: Int, b: Int) -> Bool { min(a, b) <= at <= max(a, b) }

pub fn Waterway.turn(edit self, boat: Size) {
  require boat < @boats.size
  require not is_narrow(@narrows, @boats[boat].at)

  @boats[boat].heading = @boats[boat].heading.opposite()
}

fn Waterway.free_distance(self, boat: Size, wanted: Int) -> Int {
  require boat < @boats.size and wanted >= 0
  claim 0 <= result <= wanted
  claim every narrow in @narrows { @keeps_clear(boat, result, narrow) }

  mover = @boats[boat]
  var distance = wanted
  for narrow in @narrows {
    if mover.distance_to(narrow.exit(mover.heading)) > 0
        and mover.distance_to(narrow.entrance(mover.heading)) < distance {
      distance = @free_distance_in(narrow, boat, distance)
    }
  }

  distance
}

fn Waterway.free_distance_in(self, narrow: Narrow, boat: Size, wanted: Int) -> Int {
  require boat < @boats.size and wanted >= 0
  proved require is_single_file(narrow, @boats, @spacing)
  claim 0 <= result <= wanted
  claim @keeps_clear(boat, result, narrow)

  mover = @boats[boat]
  to_entrance = max(mover.distance_to(narrow.entrance(mover.heading)), 0)
  var distance = wanted
  for i, other in @boats {
    if i == boat or not narrow.has(other.at) { continue }
    ahead = mover.distance_to(other.at)
    if other.heading != mover.heading {
      distance = min(distance, to_entrance)
    } else if ahead > 0 {
      distance = min(distance, max(ahead - @spacing, to_entrance))
    }
  }

  distance
}

// Whether going this far, if it takes the boat through any of the narrow, keeps it in single file
// with the boats that are there.
spec fn Waterway.keeps_clear(self, boat: Int, distance: Int, narrow: Narrow) -> Bool {
  mover = @boats.get(boat) else return false
  low = if mover.heading is :outbound { mover.at } else { mover.at - distance }
  high = low + distance
  every i, other in @boats {
    if i != boat and narrow.has(other.at) and low < narrow.to and narrow.from < high {
      other.heading == mover.heading and (other.at >= high + @spacing or other.at <= low - @spacing)
    }
  }
}

// How far a point lies ahead of the boat. It's negative if the point is behind.
pub fn Position.distance_to(self, point: Int) -> Int { @heading.distance(@at, point) }
