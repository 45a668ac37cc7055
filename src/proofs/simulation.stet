// Steps in the proof that riders who get off a boat are all accounted for.

part of simulation

proof fn cabin_is_as_drawn(run: Simulation, boat: Size) {
  spec aboard = run.vessels[boat].cabin.riders

  require boat < run.vessels.size

  claim every rider in aboard {
    run.riders.get(rider.id) == rider and aboard.count_of(rider) == 1
  }
}

// These riders' rides have ended, and no other journey has changed.
spec fn have_stepped_off(
  riders: [Rider],
  before: [Journey],
  after: [Journey],
  now: Int,
  arrived_at: Int?,
) -> Bool {
  after.size == before.size and every id, journey in before {
    if any rider in riders { rider.id == id } {
      journey.aboard_since is not none
        and after[id].aboard_since is none
        and after[id].arrived_at == arrived_at
        and after[id].time_aboard == journey.time_ridden(now)
    } else {
      after[id] == journey
    }
  }
}
