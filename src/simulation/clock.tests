import ../samples { boat, calls_of, keep_a_minute, party, wide_canal }

test "a boat that docks in no time doesn't leave ahead of one that came before it" {
  // The third boat comes just as the second's hold is over.
  var canal = wide_canal([boat(0), boat(20), boat(60)])
  canal.handling.dock_time = 0
  expect [0, 1, 2].map(id => calls_of(canal, id, keep_a_minute)[0].left_at) == [0, 60, 120]
}

test "a boat that docks in no time doesn't take a rider from one that came before it" {
  var canal = wide_canal([boat(0), boat(20), boat(40)], [party(0, 1, 40, 1)])
  canal.handling.dock_time = 0
  expect [1, 2].map(id => calls_of(canal, id, keep_a_minute)[0].boarded) == [1, 0]
}
