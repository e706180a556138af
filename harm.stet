// What must never happen to a customer, said of two placements and not of the moves between them.

import ./fleet { Fleet, Resource }
import ./plan {
  Move, after_move, after_moves, capacity_of, is_allowed, is_draining, is_workable, load_of, use_of,
}

pub spec fn does_no_harm(fleet: Fleet, before: [Int], after: [Int]) -> Bool {
  before.size == fleet.machines.size
    and after.size == before.size
    and pinned_machines_stay(fleet, before, after)
    and no_rivals_meet(fleet, before, after)
    and no_overload_grows(fleet, before, after)
    and draining_hosts_gain_nothing(fleet, before, after)
}

// A machine is only on a host that's due to be powered off if it was there to begin with.
spec fn draining_hosts_gain_nothing(fleet: Fleet, before: [Int], after: [Int]) -> Bool {
  every machine, host in after {
    if is_draining(fleet, host) { before.get(machine) == some(host) }
  }
}

spec fn pinned_machines_stay(fleet: Fleet, before: [Int], after: [Int]) -> Bool {
  every at, machine in fleet.machines {
    if machine.is_pinned { after.get(at) == before.get(at) }
  }
}

// Two machines of a group only share a host if both were there to begin with.
spec fn no_rivals_meet(fleet: Fleet, before: [Int], after: [Int]) -> Bool {
  every group in fleet.apart {
    every a in group {
      every b in group {
        if a != b and after.get(a) == after.get(b) {
          after.get(a) == before.get(a) and after.get(b) == before.get(b)
        }
      }
    }
  }
}

// No hour becomes overloaded, and none that was overloaded gets worse.
spec fn no_overload_grows(fleet: Fleet, before: [Int], after: [Int]) -> Bool {
  every host in 0..fleet.hosts.size {
    every hour in 0..fleet.hours() {
      every resource: Resource {
        load_of(fleet, after, host, hour, resource)
          <= max(capacity_of(fleet, host, resource), load_of(fleet, before, host, hour, resource))
      }
    }
  }
}

pub proof fn workable_moves_do_no_harm(fleet: Fleet, start: [Int], moves: [Move], made: Int) {
  require start.size == fleet.machines.size,
    is_workable(fleet, start, moves),
    0 <= made <= moves.size
  decreases made
  claim does_no_harm(fleet, start, after_moves(start, moves[..made]))

  if made > 0 {
    workable_moves_do_no_harm(fleet, start, moves, made - 1)
    allowed_move_does_no_harm(fleet, start, after_moves(start, moves[..made - 1]), moves[made - 1])
  }
}

proof fn allowed_move_does_no_harm(fleet: Fleet, start: [Int], now: [Int], move: Move) {
  require does_no_harm(fleet, start, now), is_allowed(fleet, now, move)
  claim does_no_harm(fleet, start, after_move(now, move))

  prove every host in 0..fleet.hosts.size {
    every hour in 0..fleet.hours() {
      every resource: Resource {
        load_of(fleet, after_move(now, move), host, hour, resource)
          <= max(capacity_of(fleet, host, resource), load_of(fleet, now, host, hour, resource))
      }
    }
  }
}
