import random
import ./units { Heading }

const canopy = Canopy { raised: 250, lowered: 180 }

test "a boat that would just touch a bridge doesn't fit" {
  bridge = Bridge { at: 0, clearance: 300 }
  expect [-20, 49, 50, 119, 120].map(level => bridge.headroom(canopy, level))
    == [:clear, :clear, :tight, :tight, :blocked]
}

test "of two bridges at one place, the lower decides" {
  bridges = [Bridge { at: 1, clearance: 100 }, Bridge { at: 1, clearance: 200 }]
  expect headroom_at(bridges, 100, canopy, 0) == :blocked
  expect headroom_at(bridges.reversed(), 100, canopy, 0) == :blocked
  expect headroom_at(bridges, 101, canopy, 0) == :clear
}

test "each reading holds until the next" {
  readings = [WaterLevel { start: 10, level: 40 }, WaterLevel { start: 20, level: -5 }]
  expect [9, 10, 19, 20, 999].map(now => Int(level_at(readings, now))) == [0, 40, 40, -5, -5]
}

// How far a boat that wants to go 500 centimeters gets in this second, near a floating market.
fn move_near_market(at: Int, heading: Heading, now: Int) -> Int {
  var moored = MooredCraft()
  moored.update([Mooring { from: 10, to: 20, start: 5, end: 8, speed: 100 }], now)
  moored.slow_down(Position { at, heading }, 500)
}

test "a boat slows from the near end of a mooring to the far end, while the craft are there" {
  places = [0, 700, 950, 1000, 1999, 2000, 2300]
  expect places.map(at => move_near_market(at, :outbound, 5)) == [500, 300, 100, 100, 100, 500, 500]
  expect places.map(at => move_near_market(at, :inbound, 7)) == [500, 500, 500, 500, 100, 100, 300]
  expect move_near_market(1500, :inbound, each(4, 8)) == 500
}

test "the moored craft are those in place, in whichever seconds they're asked for" (seed: Int) {
  var rng = random.new(seed), moored = MooredCraft()
  all = List.filled_by(rng.below(6), _ => {
    start = rng.below(20)
    Mooring { from: 0, to: 1, start, end: start + rng.below(10), speed: 1 }
  })

  for now in 0..30 {
    if rng.chance(0.3) { continue }
    moored.update(all, now)
    expect moored.in_place == all.filter(mooring => mooring.start <= now and now < mooring.end)
  }
}
