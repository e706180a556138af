// What must never happen to a customer while a wave runs, said of where the machines are at one
// moment, and not of the rules for sharing a wave.

import ./fleet { Fleet, Resource }
import ./plan { Move, capacity_of, load_of, must_stay_apart, use_of }
import ./wave_rules { arriving, is_safe_wave }

// A move that hasn't begun is like one that failed, since its machine is only on its source.
pub type MoveState = running | finished | failed

// The placement is from the start of the wave, and the states are by machine.
spec fn is_on(
  placement: [Int],
  wave: [Move],
  states: [MoveState],
  machine: Int,
  host: Int,
) -> Bool {
  state = states.get(machine) else :failed
  has_left = state is :finished and any move in wave { move.machine == machine }
  has_come = state is not :failed
    and any move in wave { move.machine == machine and move.to == host }
  has_come or (placement.get(machine) == host and not has_left)
}

spec fn load_during(
  fleet: Fleet,
  placement: [Int],
  wave: [Move],
  states: [MoveState],
  host: Int,
  hour: Int,
  resource: Resource,
) -> Int {
  range_list(0, placement.size).sum(machine => {
    if is_on(placement, wave, states, machine, host) {
      use_of(fleet, machine, hour, resource)
    } else {
      0
    }
  })
}

// No destination is overloaded, and rivals only share a host if both were there to begin with.
pub spec fn is_harmless(fleet: Fleet, placement: [Int], wave: [Move], states: [MoveState]) -> Bool {
  (every move in wave {
    every hour in 0..fleet.hours() {
      every resource: Resource {
        load_during(fleet, placement, wave, states, move.to, hour, resource)
          <= capacity_of(fleet, move.to, resource)
      }
    }
  })
    and every a in 0..placement.size {
      every b in 0..placement.size {
        every host: Int {
          if must_stay_apart(fleet, a, b)
              and is_on(placement, wave, states, a, host)
              and is_on(placement, wave, states, b, host) {
            placement[a] == host and placement[b] == host
          }
        }
      }
    }
}

pub proof fn safe_wave_is_harmless(
  fleet: Fleet,
  placement: [Int],
  wave: [Move],
  states: [MoveState],
) {
  require is_safe_wave(fleet, placement, wave)
  claim is_harmless(fleet, placement, wave, states)

  prove every move in wave {
    every hour in 0..fleet.hours() {
      every resource: Resource {
        load_during(fleet, placement, wave, states, move.to, hour, resource)
          <= capacity_of(fleet, move.to, resource)
      }
    }
  } by {
    only_arrivals_add(fleet, placement, wave, states, move.to, hour, resource)
  }
}

proof fn only_arrivals_add(
  fleet: Fleet,
  placement: [Int],
  wave: [Move],
  states: [MoveState],
  host: Int,
  hour: Int,
  resource: Resource,
) {
  decreases wave.size
  claim load_during(fleet, placement, wave, states, host, hour, resource)
    <= load_of(fleet, placement, host, hour, resource) + arriving(fleet, wave, host, hour, resource)

  if wave.last() is some(last) {
    spec others = wave[..wave.size - 1]
    only_arrivals_add(fleet, placement, others, states, host, hour, resource)
    prove load_during(fleet, placement, wave, states, host, hour, resource)
      <= load_during(fleet, placement, others, states, host, hour, resource)
        + if last.to == host { use_of(fleet, last.machine, hour, resource) } else { 0 }
  }
}
