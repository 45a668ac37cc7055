import ./samples { boat, party, wide_canal }

test "a canal needs two piers or more, in order" {
  var canal = wide_canal([])
  canal.check()
  canal.piers[2].at = each(499, 500)
  expect canal.check() fails :pier_out_of_order(2)
  canal.piers.truncate(each(0, 1))
  expect canal.check() fails :too_few_piers
}

test "boats need some distance between them" {
  var canal = wide_canal([])
  canal.handling.spacing = 0
  expect canal.check() fails :no_spacing
}

test "a flow joins two of the canal's piers, and runs forward in time" {
  bad_pier = each(-1, 1, 3)
  expect wide_canal([], [party(1, bad_pier, 0, 1)]).check() fails :flow_piers(0)
  expect wide_canal([], [party(bad_pier, 1, 0, 1)]).check() fails :flow_piers(0)
  expect wide_canal([], [Flow { ..party(0, 1, 5, 1), end: 4 }]).check() fails :flow_times(0)
}

test "moorings, water levels and canopies can't be back to front" {
  canal = wide_canal([])
  mooring = Mooring { from: 5, to: 5, start: 5, end: 5, speed: 1 }
  reversed = each(Mooring { ..mooring, to: 4 }, Mooring { ..mooring, end: 4 })
  expect Scenario { ..canal, moorings: [mooring, reversed] }.check() fails :mooring_reversed(1)

  reading = WaterLevel { start: 5, level: 0 }
  twice = Scenario { ..canal, water_levels: [reading, reading] }
  expect twice.check() fails :water_level_out_of_order(1)
  expect Scenario { ..canal, canopy: Canopy { lowered: 1 } }.check() fails :canopy_reversed
}

test "a turning pier needs a passing place" {
  var canal = wide_canal([])
  canal.passing_places = [PassingPlace { from: 500, to: 500 }]
  canal.check()
  canal.passing_places = [PassingPlace { from: 501, to: 600 }]
  expect canal.check() fails :no_room_to_turn(1)
}

fn with_bridges(places: [Meters]) -> Scenario {
  Scenario { ..wide_canal([]), bridges: places.map(at => Bridge { at, clearance: 300 }) }
}

test "a bridge has to be to one side of a pier, even with no flood" {
  with_bridges([499, 1001]).check()
  expect with_bridges([0]).check() fails :bridge_at_pier(0, 0)
  expect with_bridges([500]).check() fails :bridge_at_pier(0, 1)
  expect with_bridges([1000]).check() fails :bridge_at_pier(0, 2)
  expect with_bridges([200, 1001, 500, 0]).check() fails :bridge_at_pier(2, 1)
}

test "the flows may add up to ten million riders and no more, whenever they turn up" {
  half = party(0, 2, 0, 5_000_000)
  wide_canal([boat(0)], [half, half]).check()

  // The run ends at 1000.
  expect wide_canal([boat(0)], [half, party(0, 2, each(0, 9000), 5_000_001)])
    .check() fails :too_many_riders
  expect wide_canal([boat(0)], [party(0, 2, 0, 1_000_000_000)]).check() fails :too_many_riders
}

test "a boat finishes later than it starts, or never" {
  wide_canal([boat(0), boat(100, finish: each(0, 101))]).check()
  expect wide_canal([boat(0), boat(100, finish: each(1, 99, 100))]).check() fails :finish_too_soon(
    1
  )
}
