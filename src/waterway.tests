fn outbound(at: Int) -> Position { Position { at, heading: :outbound } }
fn inbound(at: Int) -> Position { Position { at, heading: :inbound } }

fn with_one_narrow(boats: [Position]) -> Waterway {
  Waterway([Narrow { from: 100, to: 200 }], 10, boats)
}

test "an oncoming boat waits at the mouth until the narrow is empty" {
  var water = with_one_narrow([outbound(100), inbound(250)])
  water.advance(0, 1)
  water.advance(1, each(60, 1000))
  expect water.boats == [outbound(101), inbound(200)]
  water.advance(0, 99)
  water.advance(1, 60)
  expect water.boats == [outbound(200), inbound(200)]
  water.begin_second()
  water.advance(1, 60)
  expect water.boats == [outbound(200), inbound(140)]
}

test "a follower keeps its distance in a narrow, however fast it is" {
  var water = with_one_narrow([inbound(200), inbound(200)])
  water.advance(0, 5)
  water.advance(1, 1000)
  expect water.boats == [inbound(195), inbound(200)]
  water.advance(0, 45)
  water.advance(1, 1000)
  expect water.boats == [inbound(150), inbound(160)]
}

test "boats overtake and meet in wide water" {
  var water = with_one_narrow([outbound(0), outbound(20), inbound(30)])
  water.advance(0, 50)
  expect water.boats[0] == outbound(50)
}

test "a boat can turn at the mouth of a narrow" {
  var water = with_one_narrow([outbound(100)])
  water.turn(0)
  expect water.boats == [inbound(100)]
}
