// Keeps track of which boats are running, so that the others cost no time, and of breaks in
// service.

part of simulation

// Some boat was running in every second that the call's headway covers.
pub spec fn Call.spans_no_break(self, log: [Call], scenario: Scenario) -> Bool {
  headway = @headway else return true
  @left_at is some(left)
    and every second in left - headway..=left { has_service(scenario, log, second) }
}

spec fn has_service(canal: Scenario, log: [Call], second: Int) -> Bool {
  any boat in 0..canal.boats.size { is_running(canal, log, boat, second) }
}

// Whether a boat had started by this second, and hadn't tied up before it.
spec fn is_running(canal: Scenario, log: [Call], boat: Int, second: Int) -> Bool {
  canal.boats.get(boat) is some(planned) and planned.start <= second and every call in log {
    if call.boat == boat and call.tied_up_at is some(tied) { second <= tied }
  }
}

spec fn are_latest_first(ids: [Size], canal: Scenario) -> Bool {
  (every id in ids { id < canal.boats.size }) and every place, id in ids {
    every earlier in ids[..place] { canal.boats[id].start <= canal.boats[earlier].start }
  }
}

// Adds the boats that start in this second, and drops those that tied up in the last.
fn Simulation.update_running(edit self) {
  claim every id in @running { @vessels[id].activity is not :tied_up }
  claim every id in @to_start { @scenario.boats[id].start > @now }

  while @to_start.last() is some(boat) and @scenario.boats[boat].start <= @now {
    @running.push(boat)
    @to_start.pop()
  }

  @running.retain(boat => @vessels[boat].activity is not :tied_up)

  // Of two boats at a pier, the one that came first boards first and leaves first.
  @running.sort_by(boat => (@vessels[boat].call, boat))
}

// After a second in which no boat was running, nothing changes until a boat starts, a rider turns
// up, or someone could begin or end a walk.
fn Simulation.skip_to_next_event(edit self) {
  proved require @running.is_empty()
  claim old @now <= @now <= max(old @now, @scenario.end)

  // In the seconds that are skipped, no boat would have been running, and nobody have turned up.
  claim every second in old @now..@now {
    (every id, vessel in @vessels {
      vessel.activity is :tied_up or second < @scenario.boats[id].start
    }) and every rider in @riders[@journeys.size..] { second < rider.started_at }
  }

  // Waits grow just as they would a second at a time.
  claim every id, rider in @riders {
    is_waiting = count_queued(@platforms, rider) + count_walking(@footpaths, rider) > 0
    @wait_of(id) == (old self).wait_of(id) + if is_waiting { @now - old @now } else { 0 }
  }

  var next: Int = @scenario.end
  if @to_start.last() is some(boat) { next = min(next, @scenario.boats[boat].start) }
  if @riders.get(@journeys.size) is some(rider) { next = min(next, rider.started_at) }
  if next > @now and @rule.lets_riders_walk() { next = @next_walking_event(next) }
  if next <= @now { return }

  @now = next
  @service_since = next
}
