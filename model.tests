// A slow and plain version of the rules, written from SPEC.md, and small fleets to try them on.

import random
import ./fleet { Fleet, Host, Machine, Resource }
import ./plan { Move, Overload }

pub fn overloads_of(fleet: Fleet, placement: [Int]) -> List<Overload> {
  var overloads = List<Overload>()
  for host, has in fleet.hosts {
    for hour in 0..fleet.machines[0].cpu.size {
      var cpu = 0, memory = 0
      for at, machine in fleet.machines {
        if placement[at] != host { continue }
        cpu += machine.cpu[hour]
        memory += machine.memory[hour]
      }

      for (resource, load, capacity) in [
        (Resource.cpu, cpu, has.cpu),
        (Resource.memory, memory, has.memory),
      ] {
        if load > capacity {
          overloads.push(Overload { host, hour, resource, load, capacity })
        }
      }
    }
  }

  overloads
}

// The placement after a move, or none if the move breaks a rule.
pub fn moved(fleet: Fleet, placement: [Int], move: Move) -> List<Int>? {
  if fleet.machines[move.machine].is_pinned { return none }
  if placement[move.machine] != move.from or move.from == move.to { return none }
  for group in fleet.apart {
    if group.has(move.machine) and group.any(other => placement[other] == move.to) { return none }
  }

  var next = copy placement
  next[move.machine] = move.to
  if overloads_of(fleet, next).any(each => each.host == move.to) { return none }
  next
}

// Every placement that's one allowed move away.
pub fn neighbors(fleet: Fleet, placement: [Int]) -> List<List<Int>> {
  var found = List<List<Int>>()
  for machine, from in placement {
    for to in 0..fleet.hosts.size {
      if moved(fleet, placement, Move { machine, from, to }) is some(next) { found.push(next) }
    }
  }

  found
}

// A crowded fleet and a placement of it. Small numbers make ties and exact fits common.
pub fn random_fleet(seed: u64, machine_count: Int, host_count: Int) -> (Fleet, List<Int>) {
  var rng = random.new(seed), fleet = Fleet { machines: [], hosts: [] }, placement = List<Int>()
  hours = 1 + rng.below(3)
  for _ in 0..machine_count {
    fleet.machines.push(Machine {
      cpu: List.filled_by(hours, _ => u32(rng.below(9))),
      memory: List.filled_by(hours, _ => u32(rng.below(5))),
      is_pinned: rng.below(8) == 0,
    })

    placement.push(rng.below(host_count))
  }

  share = machine_count.ceil_div(host_count)
  for _ in 0..host_count {
    fleet.hosts.push(Host {
      cpu: u32(4 * share + rng.below(8)),
      memory: u32(2 * share + rng.below(8)),
    })
  }

  for _ in 0..rng.below(3) {
    size = 2 + rng.below(2)
    fleet.apart.push(List.filled_by(size, _ => rng.below(machine_count)))
  }

  (fleet, placement)
}

// The fewest moves that end every overload, by trying them all, or none if no list does.
pub fn fewest_moves(fleet: Fleet, start: [Int]) -> Int? {
  var seen = Set<List<Int>>(), frontier: List<List<Int>> = [copy start], moves = 0
  while not frontier.is_empty() {
    if frontier.any(placement => overloads_of(fleet, placement).is_empty()) { return moves }
    var next = List<List<Int>>()
    for placement in frontier {
      for neighbor in neighbors(fleet, placement) {
        if seen.has(neighbor) { continue }
        seen.add(neighbor)
        next.push(neighbor)
      }
    }

    frontier = next
    moves += 1
  }

  none
}
