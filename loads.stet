// Sums the profiles on each host, and finds the overloaded hours.

import ./fleet { Fleet, Resource, is_well_formed }
import ./plan {
  Move, Overload, after_move, comes_before, is_accurate, is_exact_report, is_overloaded, load_of,
  mentions, use_of,
}

// One resource's load, by host and then by hour.
pub type Loads = List<List<Int>>

pub spec fn are_exact(loads: Loads, fleet: Fleet, placement: [Int], resource: Resource) -> Bool {
  loads.size == fleet.hosts.size and every host in 0..loads.size {
    loads[host].size == fleet.hours() and every hour in 0..fleet.hours() {
      loads[host][hour] == load_of(fleet, placement, host, hour, resource)
    }
  }
}

pub fn sum_profiles(fleet: Fleet, placement: [Int], resource: Resource) -> Loads {
  proved require is_well_formed(fleet, placement)
  claim are_exact(result, fleet, placement, resource)

  var loads = List.filled(fleet.hosts.size, List.filled(fleet.hours(), 0))
  for machine, host in placement {
    invariant are_exact(loads, fleet, placement[..machine], resource)

    proof one_more_machine(fleet, placement, machine, resource)
    add(edit loads[host], fleet.machines[machine].profile(resource))
  }

  loads
}

fn add(edit load: [Int], profile: [u32]) {
  require load.size == profile.size
  claim every hour in 0..load.size { load[hour] == (old load)[hour] + profile[hour] }

  for hour, amount in profile { load[hour] += amount }
}

fn subtract(edit load: [Int], profile: [u32]) {
  require load.size == profile.size
  claim every hour in 0..load.size { load[hour] == (old load)[hour] - profile[hour] }

  for hour, amount in profile { load[hour] -= amount }
}

// The move is between two hosts, and starts where its machine is.
pub spec fn is_possible(fleet: Fleet, placement: [Int], move: Move) -> Bool {
  0 <= move.machine < placement.size
    and move.from == placement[move.machine]
    and move.to != move.from
    and 0 <= move.to < fleet.hosts.size
}

// Whether a move's destination would be within its capacity in every hour.
pub fn has_room(
  loads: Loads,
  fleet: Fleet,
  placement: [Int],
  move: Move,
  resource: Resource,
) -> Bool {
  proved require is_well_formed(fleet, placement), is_possible(fleet, placement, move)
  proved require are_exact(loads, fleet, placement, resource)
  claim result == every hour in 0..fleet.hours() {
    not is_overloaded(fleet, after_move(placement, move), move.to, hour, resource)
  }

  capacity = fleet.hosts[move.to].capacity(resource)
  for hour, amount in fleet.machines[move.machine].profile(resource) {
    proof load_after_move(fleet, placement, move, move.to, hour, resource)
    if loads[move.to][hour] + amount > capacity { return false }
  }

  true
}

// Updates the loads for a move that's about to be made.
pub fn shift(edit loads: Loads, fleet: Fleet, placement: [Int], move: Move, resource: Resource) {
  proved require is_well_formed(fleet, placement), is_possible(fleet, placement, move)
  proved require are_exact(loads, fleet, placement, resource)
  claim are_exact(loads, fleet, after_move(placement, move), resource)

  profile = fleet.machines[move.machine].profile(resource)
  subtract(edit loads[move.from], profile)
  add(edit loads[move.to], profile)
  prove every host in 0..loads.size {
    every hour in 0..fleet.hours() {
      loads[host][hour] == load_of(fleet, after_move(placement, move), host, hour, resource)
    }
  } by {
    load_after_move(fleet, placement, move, host, hour, resource)
  }
}

proof fn load_after_move(
  fleet: Fleet,
  placement: [Int],
  move: Move,
  host: Int,
  hour: Int,
  resource: Resource,
) {
  require is_possible(fleet, placement, move)

  spec amount = use_of(fleet, move.machine, hour, resource)
  claim load_of(fleet, after_move(placement, move), host, hour, resource)
    == load_of(fleet, placement, host, hour, resource)
      + (if host == move.to { amount } else if host == move.from { -amount } else { 0 })
}

proof fn one_more_machine(fleet: Fleet, placement: [Int], machine: Int, resource: Resource) {
  require 0 <= machine < placement.size
  claim every host in 0..fleet.hosts.size {
    every hour in 0..fleet.hours() {
      load_of(fleet, placement[..machine + 1], host, hour, resource)
        == load_of(fleet, placement[..machine], host, hour, resource)
          + if placement[machine] == host { use_of(fleet, machine, hour, resource) } else { 0 }
    }
  }
}

pub fn find_overloads(fleet: Fleet, placement: [Int]) -> List<Overload> {
  proved require is_well_formed(fleet, placement)
  claim is_exact_report(fleet, placement, result)

  cpu = sum_profiles(fleet, placement, :cpu)
  memory = sum_profiles(fleet, placement, :memory)
  var overloads = List<Overload>()
  for host, has in fleet.hosts {
    for hour in 0..fleet.hours() {
      invariant is_exact_up_to(fleet, placement, overloads, host, hour)

      if cpu[host][hour] > has.cpu {
        overloads.push(Overload {
          host,
          hour,
          resource: :cpu,
          load: cpu[host][hour],
          capacity: has.cpu,
        })
      }

      if memory[host][hour] > has.memory {
        overloads.push(Overload {
          host,
          hour,
          resource: :memory,
          load: memory[host][hour],
          capacity: has.memory,
        })
      }
    }
  }

  overloads
}

// The report is exact for the hosts before this one, and for this one's earlier hours.
spec fn is_exact_up_to(
  fleet: Fleet,
  placement: [Int],
  overloads: [Overload],
  next_host: Int,
  next_hour: Int,
) -> Bool {
  (every each in overloads {
    is_accurate(fleet, placement, each)
      and (each.host < next_host or (each.host == next_host and each.hour < next_hour))
  })
    and (every i in 1..overloads.size { comes_before(overloads[i - 1], overloads[i]) })
    and every host in 0..fleet.hosts.size {
      every hour in 0..fleet.hours() {
        every resource: Resource {
          if (host < next_host or (host == next_host and hour < next_hour))
              and is_overloaded(fleet, placement, host, hour, resource) {
            mentions(overloads, host, hour, resource)
          }
        }
      }
    }
}
