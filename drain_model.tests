// A slow and plain version of the rules for draining, and fleets to try them on.

import random
import ./fleet { Fleet }
import ./model
import ./plan { Move }

// Marks at least one host as draining, and at most half of them.
pub fn with_marks(take fleet: Fleet, seed: u64) -> Fleet {
  var rng = random.new(~seed)
  for _ in 0..=rng.below(fleet.hosts.size / 2) {
    host = rng.below(fleet.hosts.size)
    fleet.hosts[host].is_draining = true
  }

  fleet
}

// An allowed move that would take a machine off a draining host, if there is one.
pub fn draining_move(fleet: Fleet, placement: [Int]) -> Move? {
  for machine, from in placement {
    if not fleet.hosts[from].is_draining { continue }
    for to in 0..fleet.hosts.size {
      move = Move { machine, from, to }
      if model.moved(fleet, placement, move) is not none { return move }
    }
  }

  none
}

// The fewest moves that empty one more draining host, by trying them all, or none if no list does.
pub fn quickest_drain(fleet: Fleet, start: [Int]) -> Int? {
  before = model.drained_hosts(fleet, start)
  model.fewest_moves_until(fleet, start, end => model.drained_hosts(fleet, end) != before)
}
