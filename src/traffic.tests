import ./narrows { Narrow }

const at_near_mouth = Position { at: 100, heading: :outbound }
const at_far_mouth = Position { at: 200, heading: :inbound }

pub fn holds_a_place(traffic: Traffic, boat: Size) -> Bool {
  traffic.lines.any(line => line.has(boat))
}

// Each boat asks to move from the given second on. Returns the order in which they got in.
fn order_of_entry(boats: [(Position, Int)]) -> List<Int> {
  narrow = Narrow { from: 100, to: 200 }
  var traffic = Traffic(Waterway([narrow], 20, boats.map(boat => boat.0))), order = List<Int>()
  for now in 0..100 {
    traffic.begin_second()
    for id, (_, from) in boats {
      if now >= from { traffic.sail(id, 10) }
      if narrow.has(traffic.position(id).at) { order.push_unique(id) }
    }
  }

  order
}

test "a stream of boats one way doesn't keep an oncoming boat waiting" {
  boats = [(at_near_mouth, 0), (at_near_mouth, 5), (at_near_mouth, 10), (at_far_mouth, 2)]
  expect order_of_entry(boats) == [0, 3, 1, 2]
}

test "boats that wait on one side go through together, in the order that they came" {
  boats = [(at_near_mouth, 0), (at_far_mouth, 6), (at_near_mouth, 4), (at_far_mouth, 2)]
  expect order_of_entry(boats) == [0, 3, 1, 2]
}

test "a very fast boat takes the narrows one at a time" {
  narrows: List<Narrow> = [Narrow { from: 110, to: 120 }, Narrow { from: 180, to: 190 }]
  var traffic = Traffic(Waterway(narrows, 20, [at_near_mouth, at_far_mouth]))
  traffic.sail(0, 100)
  traffic.sail(1, 100)
  expect traffic.position(0).at == 120 and traffic.position(1).at == 180
}

test "a boat that stops at a mouth, as for a pier there, doesn't keep an oncoming one out" {
  boats = [Position { at: 90, heading: :outbound }, Position { at: 210, heading: :inbound }]
  var traffic = Traffic(Waterway([Narrow { from: 100, to: 200 }], 20, boats))
  (stopping, oncoming) = each((0, 1), (1, 0))
  traffic.sail(stopping, 10)
  traffic.sail(oncoming, 60)
  expect traffic.position(oncoming).at == 150
}

test "a boat that's stuck behind another doesn't get ahead of it in the next narrow's line" {
  narrows: List<Narrow> = [Narrow { from: 100, to: 200 }, Narrow { from: 200, to: 300 }]
  others: List<Position> = [
    Position { at: 200, heading: :outbound },
    Position { at: 300, heading: :inbound },
  ]
  var traffic = Traffic(Waterway(narrows, 20, [at_near_mouth, at_near_mouth] + others))
  (leader, follower, in_next, oncoming) = (0, 1, 2, 3)

  // The oncoming boat starts a line at the second narrow, which the follower tries to reach first.
  traffic.sail(in_next, 50)
  traffic.sail(oncoming, 50)
  traffic.sail(leader, 90)
  for _ in 0..2 { traffic.sail(follower, 70) }
  traffic.sail(leader, 70)

  traffic.sail(in_next, 50)
  traffic.begin_second()
  traffic.sail(oncoming, 100)
  traffic.begin_second()
  traffic.sail(leader, 60)
  expect traffic.position(leader).at == 260 and traffic.position(follower).at == 170
}
