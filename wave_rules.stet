// The terms in which the claims describe waves. No code runs these.

import ./fleet { Fleet, Resource }
import ./loads { is_possible }
import ./plan {
  Limits, Move, Wave, after_moves, capacity_of, is_pinned, load_of, must_stay_apart, use_of,
}

pub spec fn joined(waves: [Wave]) -> [Move] { waves.flat_map(wave => wave) }

// What the machines that these moves bring to a host use together.
pub spec fn arriving(fleet: Fleet, moves: [Move], host: Int, hour: Int, resource: Resource) -> Int {
  moves.sum(move => if move.to == host { use_of(fleet, move.machine, hour, resource) } else { 0 })
}

// Each destination can hold all that it has as the wave starts, and all of the wave's arrivals.
pub spec fn has_room_for(fleet: Fleet, placement: [Int], wave: [Move], resource: Resource) -> Bool {
  every move in wave {
    every hour in 0..fleet.hours() {
      load_of(fleet, placement, move.to, hour, resource)
          + arriving(fleet, wave, move.to, hour, resource)
        <= capacity_of(fleet, move.to, resource)
    }
  }
}

// No machine arrives where one that it must stay apart from is as the wave starts, or also arrives.
pub spec fn keeps_apart(fleet: Fleet, placement: [Int], wave: [Move]) -> Bool {
  every move in wave {
    (every other, host in placement {
      if must_stay_apart(fleet, move.machine, other) { host != move.to }
    })
      and every other in wave {
        if must_stay_apart(fleet, move.machine, other.machine) { other.to != move.to }
      }
  }
}

// Each move takes another machine, which isn't pinned, from where it is as the wave starts.
pub spec fn can_start(fleet: Fleet, placement: [Int], wave: [Move]) -> Bool {
  every at, move in wave {
    is_possible(fleet, placement, move)
      and not is_pinned(fleet, move.machine)
      and every earlier in 0..at { wave[earlier].machine != move.machine }
  }
}

pub spec fn is_safe_wave(fleet: Fleet, placement: [Int], wave: [Move]) -> Bool {
  can_start(fleet, placement, wave)
    and keeps_apart(fleet, placement, wave)
    and has_room_for(fleet, placement, wave, :cpu)
    and has_room_for(fleet, placement, wave, :memory)
}

pub spec fn keeps_limits(wave: [Move], limits: Limits) -> Bool {
  not wave.is_empty() and (limits.at_once == 0 or wave.size <= limits.at_once) and every host: Int {
    wave.count(move => move.from == host or move.to == host) <= limits.per_host
  }
}

// Each wave keeps the limits, and is safe once those before it have finished.
pub spec fn are_workable(fleet: Fleet, start: [Int], waves: [Wave], limits: Limits) -> Bool {
  every at, wave in waves {
    keeps_limits(wave, limits)
      and is_safe_wave(fleet, after_moves(start, joined(waves[..at])), wave)
  }
}

// Each machine makes the same moves in both lists, in the same order.
pub spec fn have_same_journeys(a: [Move], b: [Move]) -> Bool {
  every machine: Int {
    a.filter(move => move.machine == machine) == b.filter(move => move.machine == machine)
  }
}
