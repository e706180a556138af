// What the controller gets back, and the terms in which the claims describe it. The spec functions
// are written from SPEC.md's words, and no code runs them.

import ./fleet { Fleet, Resource }

// What the budget is spent on.
pub type Goal =
  // On overloads first, and then on the draining hosts.
  | relieve
  // On those first, and then on emptying other hosts.
  | consolidate

// How many moves may run side by side.
pub data Limits {
  // The most moves of a wave that one host may take part in, leaving or arriving. With 0, no waves
  // are planned.
  per_host: Int = 0,
  // The most moves in a wave, or 0 for no limit.
  at_once: Int = 0,
}

pub data Move { machine: Int, from: Int, to: Int }

// Moves that start together, and finish in any order.
pub type Wave = List<Move>

// An hour in which a host's machines need more of a resource than it has.
pub data Overload { host: Int, hour: Int, resource: Resource, load: Int, capacity: Int }

pub data Plan {
  // To be made in this order, each after the one before it has finished, or else by waves.
  moves: List<Move>,
  // Those that remain after the last move.
  overloads: List<Overload>,
  // If they were asked for, the same moves in the same order, in sets that may run side by side.
  waves: List<Wave>,
  // The draining hosts that are empty after the last move, in rising order.
  drained: List<Int>,
}

// How much of a resource a machine uses in an hour.
pub spec fn use_of(fleet: Fleet, machine: Int, hour: Int, resource: Resource) -> Int {
  each = fleet.machines.get(machine) else return 0
  (if resource is :cpu { each.cpu.get(hour) } else { each.memory.get(hour) }) else 0
}

pub spec fn capacity_of(fleet: Fleet, host: Int, resource: Resource) -> Int {
  each = fleet.hosts.get(host) else return 0
  if resource is :cpu { each.cpu } else { each.memory }
}

// What the machines on a host use together.
pub spec fn load_of(
  fleet: Fleet,
  placement: [Int],
  host: Int,
  hour: Int,
  resource: Resource,
) -> Int {
  range_list(0, placement.size).sum(machine => {
    if placement[machine] == host { use_of(fleet, machine, hour, resource) } else { 0 }
  })
}

pub spec fn is_overloaded(
  fleet: Fleet,
  placement: [Int],
  host: Int,
  hour: Int,
  resource: Resource,
) -> Bool {
  load_of(fleet, placement, host, hour, resource) > capacity_of(fleet, host, resource)
}

// The overload is a real one, and its numbers are exact.
pub spec fn is_accurate(fleet: Fleet, placement: [Int], overload: Overload) -> Bool {
  0 <= overload.host < fleet.hosts.size
    and 0 <= overload.hour < fleet.hours()
    and overload.load == load_of(fleet, placement, overload.host, overload.hour, overload.resource)
    and overload.capacity == capacity_of(fleet, overload.host, overload.resource)
    and overload.load > overload.capacity
}

pub spec fn mentions(overloads: [Overload], host: Int, hour: Int, resource: Resource) -> Bool {
  any each in overloads {
    each.host == host and each.hour == hour and each.resource == resource
  }
}

// By host, then by hour, and then the processor before memory.
pub spec fn comes_before(a: Overload, b: Overload) -> Bool {
  if a.host != b.host { return a.host < b.host }
  if a.hour != b.hour { return a.hour < b.hour }
  a.resource is :cpu and b.resource is :memory
}

// The list has every overload of this placement, once and in order, and nothing else.
pub spec fn is_exact_report(fleet: Fleet, placement: [Int], overloads: [Overload]) -> Bool {
  (every overload in overloads { is_accurate(fleet, placement, overload) })
    and (every i in 1..overloads.size { comes_before(overloads[i - 1], overloads[i]) })
    and every host in 0..fleet.hosts.size {
      every hour in 0..fleet.hours() {
        every resource: Resource {
          if is_overloaded(fleet, placement, host, hour, resource) {
            mentions(overloads, host, hour, resource)
          }
        }
      }
    }
}

// The list has every draining host that holds no machine, in rising order, and nothing else.
pub spec fn lists_drained(fleet: Fleet, placement: [Int], hosts: [Int]) -> Bool {
  (every host: Int {
    hosts.has(host) == (is_draining(fleet, host) and not placement.has(host))
  }) and every i in 1..hosts.size { hosts[i - 1] < hosts[i] }
}

pub spec fn must_stay_apart(fleet: Fleet, a: Int, b: Int) -> Bool {
  a != b and any group in fleet.apart { group.has(a) and group.has(b) }
}

pub spec fn after_move(placement: [Int], move: Move) -> [Int] {
  if 0 <= move.machine < placement.size {
    placement.with_item_at(move.machine, move.to)
  } else {
    placement
  }
}

pub spec fn after_moves(start: [Int], moves: [Move]) -> [Int] {
  claim result.size == start.size

  last = moves.last() else return start
  after_move(after_moves(start, moves[..moves.size - 1]), last)
}

// The machine isn't pinned, and goes from where it is to another host, which isn't draining. There
// it meets none that it must stay apart from, and leaves no hour overloaded.
pub spec fn is_allowed(fleet: Fleet, placement: [Int], move: Move) -> Bool {
  placement.size == fleet.machines.size
    and 0 <= move.machine < placement.size
    and not fleet.machines[move.machine].is_pinned
    and move.from == placement[move.machine]
    and move.to != move.from
    and 0 <= move.to < fleet.hosts.size
    and not fleet.hosts[move.to].is_draining
    and (every other in 0..placement.size {
      if must_stay_apart(fleet, move.machine, other) { placement[other] != move.to }
    })
    and every hour in 0..fleet.hours() {
      not is_overloaded(fleet, after_move(placement, move), move.to, hour, :cpu)
        and not is_overloaded(fleet, after_move(placement, move), move.to, hour, :memory)
    }
}

pub spec fn may_go(fleet: Fleet, placement: [Int], machine: Int, to: Int) -> Bool {
  0 <= machine < placement.size
    and is_allowed(fleet, placement, Move { machine, from: placement[machine], to })
}

pub spec fn is_pinned(fleet: Fleet, machine: Int) -> Bool {
  0 <= machine < fleet.machines.size and fleet.machines[machine].is_pinned
}

pub spec fn is_draining(fleet: Fleet, host: Int) -> Bool {
  0 <= host < fleet.hosts.size and fleet.hosts[host].is_draining
}

// Each move is allowed once those before it have been made.
pub spec fn is_workable(fleet: Fleet, start: [Int], moves: [Move]) -> Bool {
  every i, move in moves { is_allowed(fleet, after_moves(start, moves[..i]), move) }
}

// The machine uses some of a resource in an hour when its host is short of it.
pub spec fn adds_to_overload(fleet: Fleet, placement: [Int], machine: Int) -> Bool {
  0 <= machine < placement.size and any hour in 0..fleet.hours() {
    any resource: Resource {
      is_overloaded(fleet, placement, placement[machine], hour, resource)
        and use_of(fleet, machine, hour, resource) > 0
    }
  }
}

// No allowed move would lessen one of this host's overloads.
pub spec fn no_move_relieves(fleet: Fleet, placement: [Int], host: Int) -> Bool {
  every machine in 0..placement.size {
    if placement[machine] == host and adds_to_overload(fleet, placement, machine) {
      every to in 0..fleet.hosts.size { not may_go(fleet, placement, machine, to) }
    }
  }
}

pub spec fn no_move_helps(fleet: Fleet, placement: [Int]) -> Bool {
  every host in 0..fleet.hosts.size { no_move_relieves(fleet, placement, host) }
}

pub spec fn has_no_overload(fleet: Fleet, placement: [Int]) -> Bool {
  every host in 0..fleet.hosts.size {
    every hour in 0..fleet.hours() {
      every resource: Resource { not is_overloaded(fleet, placement, host, hour, resource) }
    }
  }
}

// Any machine on a draining host is pinned.
pub spec fn has_nothing_to_drain(fleet: Fleet, placement: [Int]) -> Bool {
  every machine, host in placement {
    if is_draining(fleet, host) { is_pinned(fleet, machine) }
  }
}

// No machine on a draining host may go anywhere.
pub spec fn no_move_drains(fleet: Fleet, placement: [Int]) -> Bool {
  every machine, host in placement {
    if is_draining(fleet, host) {
      every to in 0..fleet.hosts.size { not may_go(fleet, placement, machine, to) }
    }
  }
}

// Some host that was in use has been emptied, and none that was empty is in use.
pub spec fn frees_a_host(before: [Int], after: [Int]) -> Bool {
  (any host in before { not after.has(host) }) and every host in after { before.has(host) }
}

// No move goes to a host that was empty, and there are no moves unless they free a host.
pub spec fn only_consolidates(start: [Int], moves: [Move]) -> Bool {
  (every move in moves { start.has(move.to) })
    and (moves.is_empty() or frees_a_host(start, after_moves(start, moves)))
}

// The machine has its host to itself.
pub spec fn is_alone(placement: [Int], machine: Int) -> Bool {
  0 <= machine < placement.size
    and every other, host in placement { other == machine or host != placement[machine] }
}

// No host's last machine may go to another host that's in use.
pub spec fn no_move_frees_a_host(fleet: Fleet, placement: [Int]) -> Bool {
  every machine in 0..placement.size {
    if is_alone(placement, machine) {
      every to in placement { not may_go(fleet, placement, machine, to) }
    }
  }
}

pub spec fn goes_to(moves: [Move], host: Int) -> Bool {
  any move in moves { move.to == host }
}

pub proof fn one_more_move(fleet: Fleet, start: [Int], moves: [Move], move: Move) {
  claim after_moves(start, moves + [move]) == after_move(after_moves(start, moves), move)
  claim is_workable(fleet, start, moves + [move])
    == (is_workable(fleet, start, moves) and is_allowed(fleet, after_moves(start, moves), move))
}
