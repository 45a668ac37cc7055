// Works out where the canal is only one boat wide.

import ./units { Heading, Meters, centimeters }

// A stretch, with both its ends, where boats can meet, overtake and lie side by side.
pub data PassingPlace { from: Meters, to: Meters } where from <= to

// The water strictly between two points, in centimeters. A boat at either mouth is outside it.
pub data Narrow { from: Int, to: Int }

pub fn Narrow.has(self, at: Int) -> Bool { @from < at < @to }

// Whether any of it lies between two points, which may be in either order.
pub fn Narrow.overlaps(self, a: Int, b: Int) -> Bool { min(a, b) < @to and @from < max(a, b) }

pub fn Narrow.entrance(self, heading: Heading) -> Int {
  if heading is :outbound { @from } else { @to }
}

pub fn Narrow.exit(self, heading: Heading) -> Int { @entrance(heading.opposite()) }

pub fn is_narrow(narrows: [Narrow], at: Int) -> Bool { narrows.any(narrow => narrow.has(at)) }

pub spec fn is_passing_place(places: [PassingPlace], at: Int) -> Bool {
  any place in places { place.from * 100 <= at <= place.to * 100 }
}

pub spec fn are_in_canal_order(narrows: [Narrow]) -> Bool {
  every index, narrow in narrows {
    narrow.from < narrow.to and every earlier in narrows[..index] { earlier.to <= narrow.from }
  }
}

// The narrows between the canal's two ends. The places may overlap, and be in any order.
pub fn find_narrows(first: Meters, last: Meters, places: [PassingPlace]) -> List<Narrow> {
  claim every at: Int {
    (any narrow in result { narrow.from < at < narrow.to })
      == (first * 100 < at < last * 100 and not is_passing_place(places, at))
  }

  // Each reaches to wide water at both ends, so one stretch is never split into two.
  claim every narrow in result {
    (narrow.from == first * 100 or is_passing_place(places, narrow.from))
      and (narrow.to == last * 100 or is_passing_place(places, narrow.to))
  }

  claim are_in_canal_order(result)

  in_order = places.sorted_by(place => place.from)
  end = centimeters(last)
  var narrows = List<Narrow>(), from = centimeters(first)
  for done, place in in_order {
    invariant from >= first * 100
    invariant are_in_canal_order(narrows) and every narrow in narrows { narrow.to <= from }
    invariant from == first * 100 or is_passing_place(in_order, from)

    invariant every earlier in in_order[..done] { earlier.to * 100 <= from }
    invariant every at: Int {
      (any narrow in narrows { narrow.from < at < narrow.to })
        == (first * 100 < at < end and at <= from and not is_passing_place(in_order, at))
    }

    to = min(centimeters(place.from), end)
    if from < to { narrows.push(Narrow { from, to }) }
    from = max(from, centimeters(place.to))
  }

  if from < end { narrows.push(Narrow { from, to: end }) }
  narrows
}
