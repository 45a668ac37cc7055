fn rider(started_at: Int, destination: Int = 2) -> Rider {
  Rider { id: started_at, origin: 0, destination, started_at }
}

fn queue_of(riders: [Rider]) -> Queue {
  var queue = Queue()
  for each in riders { queue.join(each) }
  queue
}

test "a flow's riders all turn up inside its window, and a seed repeats them" {
  demand = [Flow { origin: 0, destination: 1, start: 10, end: 13, riders: 200 }]
  times = draw(demand, 7).map(each => each.started_at)
  expect times.size == 200 and times.is_sorted()
  expect times.first() == 10 and times.last() == 13
  expect draw(demand, 7) == draw(demand, 7)
  expect draw(demand, 7) != draw(demand, -7)
}

test "a full boat leaves the latest riders on the pier" {
  var cabin = Cabin(2), queue = queue_of([rider(1), rider(2), rider(3)])
  expect cabin.board(edit queue) == rider(1)
  expect cabin.board(edit queue) == rider(2)
  expect cabin.board(edit queue) is none
  expect queue.riders.into_list() == [rider(3)]
}

test "only those who have arrived get off" {
  var cabin = Cabin { limit: 3, riders: [rider(1, 4), rider(2, 5), rider(3, 4)] }
  expect cabin.alight(4) == [rider(1, 4), rider(3, 4)]
  expect cabin.riders == [rider(2, 5)]
}

test "riders put ashore queue by their original starting time" {
  var cabin = Cabin { limit: 2, riders: [rider(30), rider(10)] }
  var queue = queue_of([rider(20), rider(30, 7), rider(40)])
  cabin.put_ashore(edit queue)
  expect cabin.room() == 2
  expect queue.riders.into_list() == [rider(10), rider(20), rider(30, 7), rider(30), rider(40)]
}

test "those ahead of any rider put ashore are all who started no later than the last of them" {
  queue = queue_of([rider(20), rider(30, 7), rider(40)])
  expect queue.count_ahead_of([rider(10), rider(30), rider(15)]) == 2
  expect [19, 29, 40].map(start => queue.count_ahead_of([rider(start)])) == [0, 1, 3]
  expect queue.count_ahead_of([]) == 0 and Queue().count_ahead_of([rider(10)]) == 0
}

type Start = Int where 0 <= it <= 5

test "a group joins a queue just as its riders would one by one" (
  queued: List<Start>,
  joining: List<Start>,
) {
  riders = List.filled_by(queued.size + joining.size, id => {
    Rider { id, origin: 0, destination: 1, started_at: (queued + joining)[id] }
  })

  var queue = queue_of(riders[..queued.size])
  queue.join_all(riders[queued.size..])
  expect queue.riders.into_list() == queue_of(riders).riders.into_list()
}

test "one crowd goes ahead of another without a search for each rider" {
  var queue = queue_of(List.filled(200_000, rider(2)))
  queue.join_all(List.filled(200_000, rider(1)))
  expect queue.riders[199_999] == rider(1) and queue.riders[200_000] == rider(2)
}
