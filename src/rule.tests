fn holds(holding: Holding, ahead: Int?, behind: Int?, held: Int) -> Bool {
  Rule { holding, min_headway: 60, max_hold: 30 }.should_hold(Gaps { ahead, behind }, held)
}

test holds {
  :no_holding, some(0), none, 0        => false
  :keep_headway, none, none, 0         => false
  :keep_headway, some(59), some(0), 29 => true
  :keep_headway, some(60), none, 0     => false
  :keep_headway, some(0), none, 30     => false
  :split_gap, some(20), some(21), 0    => true
  :split_gap, some(20), some(20), 0    => false
  :split_gap, some(59), none, 0        => true
  :split_gap, some(60), some(999), 0   => false
}

const within_30 = EarlyTurn { relief_within: 30, min_gap: 100, max_put_ashore: 5 }

fn turns(aboard: Int, due_in: Int, room: Int, ahead: Int?, behind: Int?) -> Bool {
  relief = Relief { due_in, room, needs_ms: 0, finishes_in: none }
  within_30.allows(aboard, relief, Gaps { ahead, behind })
}

test turns {
  5, 30, 5, some(100), some(100) => true
  0, 0, 0, none, none            => true
  6, 30, 6, none, none           => false
  5, 31, 5, none, none           => false
  5, 30, 4, none, none           => false
  5, 30, 5, some(99), none       => false
  5, 30, 5, none, some(99)       => false
}

fn has_time(due_in: Int, needs_ms: Int, finishes_in: Int?) -> Bool {
  relief = Relief { due_in, room: 0, needs_ms, finishes_in }
  within_30.allows(0, relief, Gaps { ahead: none, behind: none })
}

test has_time {
  30, 9999, some(40)   => true
  30, 10_000, some(40) => false
  0, 10_000, some(40)  => false
  30, 10_000, none     => true
}
