// The log of calls at piers, and what it may show.

part of simulation

// One boat's stop at one pier.
pub data Call {
  boat: Int,
  pier: Int,
  // The way that it leaves, or was to leave.
  heading: Heading,
  arrived_at: Int,
  // None if it was still there when the run ended, as it is once it has tied up.
  left_at: Int? = none,
  tied_up_at: Int? = none,
  // The seconds since the departure before it, from this pier and this way, unless there has been
  // a break in service.
  headway: Int? = none,
  alighted: Int = 0,
  boarded: Int = 0,
  // The riders aboard as it left, and those for whom it had no room, unless it had finished.
  load: Int = 0,
  left_behind: Int = 0,
  // The seconds that it was kept back when it was ready to leave.
  held: Int = 0,
  turned_early: Bool = false,
  turned_for_water: Bool = false,
  // The seconds that it lay empty, with no open section to go into.
  waited_for_water: Int = 0,
  // For an early turn, or at a closed section.
  put_ashore: Int = 0,
}

pub spec fn Call.is_within_limit(self, scenario: Scenario) -> Bool {
  scenario.boats.get(@boat) is some(boat) and @load <= boat.passenger_limit
}

// If the boat was held, another had left the same pier the same way, too recently for this one to
// have gone any sooner. One that was turned for water may have been held before that.
pub spec fn Call.is_fairly_held(self, log: [Call], rule: Rule) -> Bool {
  @held == 0
    or (rule.holding is not :no_holding and 0 < @held <= rule.max_hold and any ahead in log {
      ahead.boat != @boat
        and ahead.pier == @pier
        and (ahead.heading == @heading or (rule.shuttle and @turned_for_water))
        and ahead.left_at is some(left)
        and left <= (@left_at else left)
        and @arrived_at + @held <= left + rule.min_headway
    })
}

// With Shuttle, the boat didn't cast off from a turning pier into a section that was closed then.
pub spec fn Call.heeds_water(self, scenario: Scenario, rule: Rule) -> Bool {
  left = @left_at else return true
  not (rule.shuttle
    and ends_section(scenario, @pier)
    and leads_into_flood(scenario, @pier, @heading, left))
}

// A call shows a departure only once its boat has cast off, and a tie-up just if the boat is still
// there and has tied up. `index` is its place in the log.
spec fn Call.agrees_with_boat(self, index: Int, vessels: [Vessel], now: Int) -> Bool {
  vessel = vessels.get(@boat) else return false
  match @left_at {
    some(left) => @arrived_at <= left <= now and @tied_up_at is none
    none => @arrived_at <= now
      and (vessel.is_at_pier() or vessel.activity is :tied_up)
      and vessel.call == index
      and (@tied_up_at is not none) == (vessel.activity is :tied_up)
  }
}

// A boat that's making a call or has tied up has that call in the log, with no departure. Any hold
// comes after unloading, and each of its seconds was a second on the clock.
spec fn Vessel.agrees_with_log(self, calls: [Call], id: Int) -> Bool {
  if @activity is :not_started | :sailing { return true }
  calls.get(@call) is some(call)
    and call.boat == id
    and call.pier == @pier
    and call.left_at is none
    and (@activity is not :unloading or call.held == 0)
    and (@activity is :tied_up or @busy_until_ms >= (call.arrived_at + call.held) * 1000)
}

// A boat's call shows the way that it's facing, unless it has yet to turn at the far end.
spec fn Vessel.is_logged_its_way(self, calls: [Call], canal: Scenario, heading: Heading) -> Bool {
  far_end = if heading is :outbound { canal.piers.size - 1 } else { 0 }
  if @activity is :boarding or (@activity is :unloading and @pier != far_end) {
    calls.get(@call) is some(call) and call.heading == heading
  } else {
    true
  }
}

// Each platform's last departure is the latest that the log has from there.
spec fn are_last_departures(platforms: [Platform], calls: [Call]) -> Bool {
  (every call in calls {
    if call.left_at is some(left) {
      index = platform_at(call.pier, call.heading)
      platforms.get(index)?.last_departure is some(last) and left <= last.at
    }
  })
    and every index, platform in platforms {
      if platform.last_departure is some(last) { is_logged(calls, index, last) }
    }
}

spec fn is_logged(calls: [Call], platform: Int, departure: Departure) -> Bool {
  any call in calls {
    call.boat == departure.boat
      and call.left_at == departure.at
      and platform == platform_at(call.pier, call.heading)
  }
}
