// The state of a run, and what always holds of it. The parts in simulation/ change that state, and
// the place to start reading them is the clock.

part simulation/clock
part simulation/sailing
part simulation/calling
part simulation/dispatcher
part simulation/due
part simulation/shuttle
part simulation/walking
part simulation/finishing
part simulation/service
part simulation/journeys
part simulation/log
part proofs/simulation

import ./footpath { Footpath }
import ./narrows { is_narrow }
import ./obstacles { Bridge, MooredCraft, headroom_at, latest_level, level_at, stop_for_bridges }
import ./riders { Cabin, Queue, Rider, are_in_order, draw }
import ./rule { Gaps, Relief, Rule }
import ./scenario { Scenario }
import ./sections {
  Reach, Section, are_sections_of, ends_section, find_reach, find_sections, is_clear,
  leads_into_flood, leg_ahead,
}
import ./traffic { Traffic }
import ./units { Heading, WaterHeight, centimeters }
import ./waterway { Position, Waterway, is_between }

type Activity = not_started | sailing | unloading | boarding | tied_up

type Vessel {
  cabin: Cabin,
  // The pier that it's at, or sailing to.
  pier: Int,
  activity: Activity = :not_started,
  // It does nothing new before this time. Milliseconds let several riders board in one second.
  busy_until_ms: Int,
  is_canopy_down: Bool = false,
  // Its latest call's index in the log.
  call: Int = 0,
}

spec fn Vessel.is_at_pier(self) -> Bool { @activity is :unloading | :boarding }

type Departure { boat: Int, at: Int }

// One pier's service one way.
type Platform {
  queue: Queue = Queue(),
  last_departure: Departure? = none,
  // A boat turned back from here, so the next one has to carry on.
  awaits_relief: Bool = false,
}

fn platform_index(pier: Int, heading: Heading) -> Int {
  pier * 2 + if heading is :outbound { 0 } else { 1 }
}

// The claims' own word for a platform's index, so that a slip in the code's can't change them too.
spec fn platform_at(pier: Int, heading: Heading) -> Int {
  pier * 2 + if heading is :outbound { 0 } else { 1 }
}

pub type Simulation {
  pub readonly scenario: Scenario,
  pub readonly now: Int = 0,
  // Everyone who will turn up, and a journey for each of those who have so far.
  pub readonly riders: List<Rider>,
  pub readonly journeys: List<Journey> = [],
  pub readonly calls: List<Call> = [],
  pub readonly rule: Rule,
  traffic: Traffic,
  moored: MooredCraft = MooredCraft(),
  vessels: List<Vessel>,
  // A boat is running from its start through the second in which it ties up. These are in the
  // order that they act.
  running: List<Size> = [],
  // Those that have yet to start, with the soonest last.
  to_start: List<Size>,
  // The second after the latest one in which no boat was running.
  service_since: Int = 0,
  platforms: List<Platform>,
  // One from each platform to the next pier.
  footpaths: List<Footpath>,
  // The one that each leg is part of. Without Shuttle there are none.
  sections: List<Section>,
}
  // The canal is the scenario's, and no pier is beyond its ends.
  claim @scenario.makes_sense()
  claim @scenario.has_narrows(@traffic.water.narrows)
  claim @traffic.water.spacing == @scenario.handling.spacing * 100
  claim if @rule.shuttle { are_sections_of(@sections, @scenario) } else { @sections.is_empty() }
  claim @platforms.size == @scenario.piers.size * 2
  claim every pier in @scenario.piers {
    @scenario.first_end() <= pier.at * 100 <= @scenario.last_end()
  }

  // Each boat has the limit that it was given, and is where its activity says.
  claim @vessels.size == @scenario.boats.size and @traffic.water.boats.size == @vessels.size
  claim every id, vessel in @vessels { vessel.cabin.limit == @scenario.boats[id].passenger_limit }
  claim every boat in @traffic.water.boats {
    @scenario.first_end() <= boat.at <= @scenario.last_end()
  }
  claim every id, vessel in @vessels { vessel.is_in_place(@scenario, @traffic, id) }
  claim every id, vessel in @vessels { vessel.is_fairly_tied_up(@scenario, @traffic, id, @now) }

  // Each boat is running, has tied up, or is waiting for its start. None falls behind the clock.
  claim every id in @running { id < @vessels.size and @scenario.boats[id].start <= @now }
  claim are_latest_first(@to_start, @scenario)
  claim every id, vessel in @vessels {
    start = @scenario.boats[id].start
    is_to_start = vessel.activity is :not_started and vessel.busy_until_ms >= start * 1000
    @running.has(id) or vessel.activity is :tied_up or (is_to_start and @to_start.has(id))
  }
  claim every vessel in @vessels {
    vessel.activity is :tied_up or vessel.busy_until_ms >= @now * 1000
  }

  // The log agrees with the boats, the platforms and the clock.
  claim every id, vessel in @vessels { vessel.agrees_with_log(@calls, id) }
  claim every id, vessel in @vessels {
    vessel.is_logged_its_way(@calls, @scenario, @traffic.water.boats[id].heading)
  }
  claim every index, call in @calls { call.agrees_with_boat(index, @vessels, @now) }
  claim are_last_departures(@platforms, @calls)
  claim every second in @service_since..@now { has_service(@scenario, @calls, second) }

  // Every call in it keeps the rules that `run` promises.
  claim every call in @calls { call.is_within_limit(@scenario) }
  claim every call in @calls { call.is_fairly_held(@calls, @rule) }
  claim every call in @calls { call.heeds_water(@scenario, @rule) }
  claim every call in @calls { call.heeds_finish(@scenario) }
  claim every call in @calls { call.spans_no_break(@calls, @scenario) }

  // Whoever has turned up and hasn't arrived is in one queue, in one cabin or on one footpath,
  // exactly as they were drawn, and nobody else is in any.
  claim are_in_order(@riders) and @journeys.size <= @riders.size
  claim every rider in @riders[@journeys.size..] { rider.started_at >= @now }
  claim every journey in @journeys { journey.is_at_one_stage() }
  claim match_cabins(@journeys, @riders, @vessels)
  claim match_queues(@journeys, @riders, @platforms)
  claim match_footpaths(@journeys, @riders, @footpaths)

  // The rest say what a method may change. None changes what the run was given.
  claim every method {
    @scenario == old @scenario and @rule == old @rule and @riders == old @riders
  }

  // Nobody boards a boat that has finished, and one that has tied up stays where it is.
  claim every method {
    @has_no_late_boarding(old self) and @has_stayed_tied_up(old self)
  }

  // Only `sail` moves a boat or its canopy. The other exceptions are its callers.
  claim every method except [sail, act, use_second, tick, run_to_end] {
    every id, before in old @vessels {
      @traffic.water.boats[id].at == (old @traffic.water.boats)[id].at
        and @vessels[id].is_canopy_down == before.is_canopy_down
    }
  }

  // Nothing frees a narrow partway through a second.
  claim every method except [tick, run_to_end] {
    @traffic.water.starts == old @traffic.water.starts
  }

  // No tie-up is backdated, which would make a break in service.
  claim every method except [tick, run_to_end] {
    every id in 0..@vessels.size {
      if is_running(@scenario, old @calls, id, old @now) {
        is_running(@scenario, @calls, id, old @now)
      }
    }
  }

  // Only the clock changes a wait. Nothing that a boat does resets one, not even a turn.
  claim every method except [tick, skip_to_next_event, run_to_end] {
    every id in 0..@riders.size { @wait_of(id) == (old self).wait_of(id) }
  }

pub fn Simulation.new(scenario: Scenario, rule: Rule) -> Simulation {
  claim succeeds == scenario.makes_sense()
  claim if succeeds { result.scenario == scenario and result.rule == rule }
  claim if succeeds { result.riders == draw(scenario.demand, scenario.seed) }
  claim if succeeds { result.now == 0 and result.journeys.is_empty() }

  scenario.check()

  last_pier = scenario.piers.size - 1
  vessels = scenario.boats.map(boat => Vessel {
    cabin: Cabin(boat.passenger_limit),
    pier: if boat.heading is :outbound { 0 } else { last_pier },
    busy_until_ms: boat.start * 1000,
  })

  positions = List.filled_by(vessels.size, boat => Position {
    at: centimeters(scenario.piers[vessels[boat].pier].at),
    heading: scenario.boats[boat].heading,
  })

  var to_start = List.filled_by(vessels.size, boat => Size(boat))
  to_start.sort_by(boat => -scenario.boats[boat].start)

  water = Waterway(scenario.narrows(), centimeters(scenario.handling.spacing), positions)
  Simulation {
    scenario,
    rule,
    riders: draw(scenario.demand, scenario.seed),
    traffic: Traffic(water),
    vessels,
    to_start,
    platforms: List.filled_by(scenario.piers.size * 2, _ => Platform {}),
    footpaths: List.filled_by(scenario.piers.size * 2, _ => Footpath()),
    sections: if rule.shuttle { find_sections(scenario) } else { [] },
  }
}

pub fn Simulation.run_to_end(edit self) {
  claim @now == max(old @now, @scenario.end)

  while @now < @scenario.end {
    decreases @scenario.end - @now

    @tick()
    if @running.is_empty() { @skip_to_next_event() }
  }
}

fn Simulation.heading(self, boat: Size) -> Heading { @traffic.position(boat).heading }

fn Simulation.platform_of(self, boat: Size) -> Int {
  platform_index(@vessels[boat].pier, @heading(boat))
}

fn Simulation.next_pier(self, boat: Size) -> Int { @vessels[boat].pier + @heading(boat).step() }

fn Simulation.is_at_far_end(self, boat: Size) -> Bool { not @scenario.has_pier(@next_pier(boat)) }
