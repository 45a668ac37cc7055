import ../samples { boat, calls_of, party, wide_canal }
import ../scenario { Scenario }

test "an empty boat shuttles, and turns at each end" {
  calls = calls_of(wide_canal([boat(5)]), 0)
  expect calls[..5].map(call => (call.pier, call.arrived_at))
    == [(0, 5), (1, 115), (2, 225), (1, 365), (0, 475)]
  expect calls[2].heading == :inbound and calls[2].left_at == 265
}

test "a call at the far end is logged the way that it will leave, even if the run ends first" {
  call = calls_of(Scenario { ..wide_canal([boat(0)]), end: 225 }, 0)[2]
  expect call.heading == :inbound and call.left_at is none
}

test "each rider delays the boat, getting on and getting off" {
  calls = calls_of(wide_canal([boat(0)], [party(0, 1, 0, 12)]), 0)
  expect calls[0].left_at == 10 + 10 * 2
  expect calls[0].load == 10 and calls[0].left_behind == 2
  expect calls[1].alighted == 10 and calls[1].left_at == 130 + 10 + 10
}

test "several riders can board in one second" {
  var canal = wide_canal([boat(0)], [party(0, 1, 0, 10)])
  canal.handling.board_time = 300
  expect calls_of(canal, 0)[0].left_at == 13
}

test "riders let a boat go by that's heading the wrong way" {
  calls = calls_of(wide_canal([boat(0)], [party(1, 0, 0, 3)]), 0)
  expect calls[..5].map(call => call.boarded) == [0, 0, 0, 3, 0]
}

test "a late boat collects more riders, and the next one gains on it" {
  var canal = wide_canal([boat(0, limit: 99), boat(190, limit: 99), boat(240, limit: 99)])
  canal.demand = List.filled_by(40, i => party(1, 2, 100 + i * 10, 1))
  (late, next) = (calls_of(canal, 1), calls_of(canal, 2))

  // The late boat takes those who came from 130 to 350, and leaves at 356. The next leaves at 362.
  expect late[1].boarded == 23 and next[1].boarded == 1
  expect next[0].headway == 50 and next[1].headway == 6
}
