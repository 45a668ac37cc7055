// Times each rider from outside a run, so that a report's figures can be checked.

import ./riders { Rider, draw }
import ./rule { Rule }
import ./scenario { Scenario }
import ./simulation { Place, follow_riders }

// What someone with a stopwatch saw of one rider.
pub data Timing {
  rider: Rider,
  seconds_queued: Int = 0,
  seconds_aboard: Int = 0,
  seconds_on_foot: Int = 0,
  // Where they were in the run's last second.
  place: Place = :elsewhere,
  // Whether they were on foot the last time that they were seen anywhere.
  ended_on_foot: Bool = false,
}

pub fn Timing.came_by_boat(self) -> Bool { @place is :elsewhere and not @ended_on_foot }

fn Timing.add_second(edit self, place: Place) {
  @place = place
  match place {
    :queue(_) => @seconds_queued += 1
    :boat => @seconds_aboard += 1
    :path(_) => @seconds_on_foot += 1
    :elsewhere => return
  }

  @ended_on_foot = place is :path(_)
}

// Times everyone who turns up before the run ends.
pub fn time_riders(canal: Scenario, rule: Rule) -> List<Timing> {
  var timings = draw(canal.demand, canal.seed).map(rider => Timing { rider })
  timings.retain(timing => timing.rider.started_at < canal.end)

  follow_riders(canal, rule, places => {
    for id, edit timing in timings { timing.add_second(places[id]) }
    expect places[timings.size..].all(place => place is :elsewhere)
  })

  timings
}
