// Decides whose turn it is at each narrow. The waterway keeps boats apart whatever is decided here.

import ./narrows { are_in_canal_order, is_narrow }
import ./waterway { Position, Waterway }

pub type Traffic {
  pub readonly water: Waterway,
  // For each narrow, the boats that wait at either mouth, in the order that they'll go in.
  lines: List<List<Size>>,
}
  claim are_in_canal_order(@water.narrows) and @lines.size == @water.narrows.size
  claim every index, line in @lines {
    every boat in line {
      line.count_of(boat) == 1
        and @water.boats.get(boat) is some(waiting)
        and waiting.at == @water.narrows[index].entrance(waiting.heading)
    }
  }

pub spec fn Traffic.is_in_line(self, boat: Int) -> Bool {
  any line in @lines {
    any waiting in line { waiting == boat }
  }
}

pub fn Traffic.new(take water: Waterway) -> Traffic {
  proved require are_in_canal_order(water.narrows)

  lines = water.narrows.map(_ => List<Size>())
  Traffic { water, lines }
}

pub fn Traffic.position(self, boat: Size) -> Position { @water.boats[boat] }

pub fn Traffic.begin_second(edit self) { @water.begin_second() }

pub fn Traffic.turn(edit self, boat: Size) {
  proved require not is_narrow(@water.narrows, @water.boats[boat].at) and not @is_in_line(boat)

  // allow(slow-guard): a boat only turns twice in a round trip.
  @water.turn(boat)
}

// Moves a boat forward by up to `wanted` centimeters.
pub fn Traffic.sail(edit self, boat: Size, wanted: Int) {
  claim @water.is_after_move(old @water, boat, wanted)

  // No other boat joins a line, and this one is in none if it has got as far as it wanted.
  claim every other: Int {
    other == boat or not @is_in_line(other) or (old self).is_in_line(other)
  }

  claim if @is_in_line(boat) {
    (old self).position(boat).distance_to(@position(boat).at) < wanted
      or ((old self).is_in_line(boat) and wanted == 0)
  }

  start = @position(boat)
  next = @first_entered(start, wanted) else {
    @water.advance(boat, wanted)
    return
  }

  narrow = @water.narrows[next]
  entrance = narrow.entrance(start.heading)
  @water.advance(boat, start.distance_to(entrance))
  if @position(boat).at != entrance { return }

  @join_line(next, boat)
  if @lines[next][0] != boat { return }

  // It stops at the far mouth, since the next narrow has a line too.
  @water.advance(boat, min(wanted - start.distance_to(entrance), narrow.to - narrow.from))
  if @water.boats[boat].at != entrance { _ = @lines[next].remove(0) }
}

// A boat that can't go on gives up its place in line, so that it keeps no other boat out.
pub fn Traffic.give_way(edit self, boat: Size) {
  // Every other boat keeps its place.
  claim @lines == (old @lines).map(line => line.filter(other => other != boat))

  for edit line in @lines { line.retain(other => other != boat) }
}

// The first narrow that a move would enter. The narrows are in order along the canal.
fn Traffic.first_entered(self, start: Position, distance: Int) -> Int? {
  match start.heading {
    :outbound => @water.narrows.find_where(narrow => 0 <= start.distance_to(narrow.from) < distance)
    :inbound =>
      @water.narrows.find_last_where(narrow => 0 <= start.distance_to(narrow.to) < distance)
  }
}

// The side that came first goes first, as one convoy.
fn Traffic.join_line(edit self, narrow: Int, boat: Size) {
  proved require @water.boats[boat].at
    == @water.narrows[narrow].entrance(@water.boats[boat].heading)

  edit line = @lines[narrow]
  if line.has(boat) { return }

  heading = @water.boats[boat].heading
  match line.find_last_where(other => @water.boats[other].heading == heading) {
    some(last) => line.insert(last + 1, boat)
    none => line.push(boat)
  }
}
