// Checks what waves need beyond being workable one move at a time. It shares nothing with the code
// that fills them.

import ./apart { Memberships, are_complete, list_memberships }
import ./fleet { Fleet, Resource, is_well_formed }
import ./loads { Loads, are_exact, shift, sum_profiles }
import ./plan { Limits, Move, Wave, after_moves, is_workable }
import ./wave_rules { are_workable, has_room_for, have_same_journeys, joined, keeps_limits }

// Whether each wave keeps the limits, and its moves may run side by side.
pub fn may_run(fleet: Fleet, start: [Int], waves: [Wave], limits: Limits) -> Bool {
  proved require is_well_formed(fleet, start), is_workable(fleet, start, joined(waves))
  claim result == are_workable(fleet, start, waves, limits)

  memberships = list_memberships(fleet)
  var placement = copy start
  var cpu = sum_profiles(fleet, start, :cpu), memory = sum_profiles(fleet, start, :memory)
  for wave in waves {
    is_safe = is_within(wave, limits)
      and moves_each_once(wave)
      and not follows_rival(memberships, wave)
      and all_fit(cpu, fleet, placement, wave, :cpu)
      and all_fit(memory, fleet, placement, wave, :memory)
    if not is_safe { return false }

    for move in wave {
      shift(edit cpu, fleet, placement, move, :cpu)
      shift(edit memory, fleet, placement, move, :memory)
      placement[move.machine] = move.to
    }
  }

  true
}

fn is_within(wave: [Move], limits: Limits) -> Bool {
  proved require every move in wave { move.from != move.to }
  claim result == keeps_limits(wave, limits)

  var parts = Map<Int, Int>()
  for move in wave {
    parts.increment(move.from)
    parts.increment(move.to)
  }

  not wave.is_empty()
    and (limits.at_once == 0 or wave.size <= limits.at_once)
    and parts.all((_, count) => count <= limits.per_host)
}

fn moves_each_once(wave: [Move]) -> Bool {
  claim result == every at, move in wave {
    every earlier in 0..at { wave[earlier].machine != move.machine }
  }

  var seen = Set<Int>()
  for move in wave {
    if seen.has(move.machine) { return false }
    seen.add(move.machine)
  }

  true
}

// Whether a machine arrives where one of its group is leaving. Any other meeting would also happen
// if the moves were made one at a time.
fn follows_rival(memberships: Memberships, wave: [Move]) -> Bool {
  proved require every move in wave { 0 <= move.machine < memberships.size }
  claim result == any a in wave {
    any b in wave {
      a.to == b.from and any group in memberships[a.machine] { memberships[b.machine].has(group) }
    }
  }

  var leaving = Set<(Int, Int)>()
  for move in wave {
    for group in memberships[move.machine] { leaving.add((group, move.from)) }
  }

  wave.any(move => memberships[move.machine].any(group => leaving.has((group, move.to))))
}

fn all_fit(loads: Loads, fleet: Fleet, placement: [Int], wave: [Move], resource: Resource) -> Bool {
  proved require is_well_formed(fleet, placement), are_exact(loads, fleet, placement, resource)
  claim result == has_room_for(fleet, placement, wave, resource)

  for host, arrivals in wave.group_by(move => move.to) {
    for hour, load in loads[host] {
      added = arrivals.sum(move => Int(fleet.machines[move.machine].profile(resource)[hour]))
      if load + added > fleet.hosts[host].capacity(resource) { return false }
    }
  }

  true
}

// Whether one list only reorders the other, and keeps the order of each machine's moves.
pub fn only_reorders(a: [Move], b: [Move]) -> Bool {
  claim result == have_same_journeys(a, b)

  a.group_by(move => move.machine) == b.group_by(move => move.machine)
}
