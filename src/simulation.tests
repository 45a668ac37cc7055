import ./obstacles { Bridge, Canopy, Mooring, WaterLevel }
import ./samples { boat, narrow_canal, party, wide_canal }

fn calls_of(scenario: Scenario, id: Int) -> List<Call> {
  var simulation = Simulation(scenario)
  simulation.run_to_end()
  simulation.calls.filter(call => call.boat == id)
}

test "an empty boat shuttles, and turns at each end" {
  calls = calls_of(wide_canal([boat(5)]), 0)
  expect calls[..5].map(call => (call.pier, call.arrived_at))
    == [(0, 5), (1, 115), (2, 225), (1, 365), (0, 475)]
  expect calls[2].heading == :inbound and calls[2].left_at == 265
}

test "each rider delays the boat, getting on and getting off" {
  calls = calls_of(wide_canal([boat(0)], [party(0, 1, 0, 12)]), 0)
  expect calls[0].left_at == 10 + 10 * 2
  expect calls[0].load == 10 and calls[0].left_behind == 2
  expect calls[1].alighted == 10 and calls[1].left_at == 130 + 10 + 10
}

test "several riders can board in one second" {
  var canal = wide_canal([boat(0)], [party(0, 1, 0, 10)])
  canal.handling.board_time = 300
  expect calls_of(canal, 0)[0].left_at == 13
}

test "riders let a boat go by that's heading the wrong way" {
  calls = calls_of(wide_canal([boat(0)], [party(1, 0, 0, 3)]), 0)
  expect calls[..5].map(call => call.boarded) == [0, 0, 0, 3, 0]
}

test "a boat waits in a passing place for an oncoming one to clear the narrow" {
  // The inbound boat enters at 60 and comes out during second 149. Crossing takes 90 seconds.
  boats = [boat(0), boat(50, :inbound)]
  expect calls_of(wide_canal(boats), 0)[2].arrived_at == 220
  expect calls_of(narrow_canal(boats), 0)[2].arrived_at == 149 + 90
}

test "a late boat collects more riders, and the next one gains on it" {
  var canal = wide_canal([boat(0, limit: 99), boat(190, limit: 99), boat(240, limit: 99)])
  canal.demand = List.filled_by(40, i => party(1, 2, 100 + i * 10, 1))
  (late, next) = (calls_of(canal, 1), calls_of(canal, 2))

  // The late boat takes those who came from 130 to 350, and leaves at 356. The next leaves at 362.
  expect late[1].boarded == 23 and next[1].boarded == 1
  expect next[0].headway == 50 and next[1].headway == 6
}

test "moored craft slow a boat down" {
  var canal = wide_canal([boat(0)])
  canal.moorings = [Mooring { from: 100, to: 200, start: 0, end: 1000, speed: 100 }]
  expect calls_of(canal, 0)[1].arrived_at == 10 + 80 + 100
}

// The boat reaches the bridge at 50, and with no delay would reach the next pier at 110.
fn arrival_past_bridge(levels: [(Int, Int)]) -> Int? {
  var canal = wide_canal([boat(0)])
  canal.bridges = [Bridge { at: 200, clearance: 300 }]
  canal.canopy = Canopy { raised: 250, lowered: 180, lowering_time: 25 }
  canal.water_levels = levels.map(((start, level)) => WaterLevel { start, level })
  calls_of(canal, 0).get(1)?.arrived_at
}

test "a boat stops to lower its canopy only when the water makes a bridge tight" {
  expect arrival_past_bridge([]) == 110
  expect arrival_past_bridge([(0, 60)]) == 110 + 25
}

test "a boat that can't fit under a bridge waits for the water to fall" {
  expect arrival_past_bridge([(0, 130)]) is none
  expect arrival_past_bridge([(0, 130), (400, 60)]) == 400 + 25 + 60

  // Here the water rises while the canopy is coming down.
  expect arrival_past_bridge([(0, 60), (70, 130), (400, 60)]) == 400 + 60
}
