// Checks what waves need beyond being workable one move at a time. Its sums are made afresh, and
// not taken from the code that fills the waves.

part proofs/wave_check

import ./apart { Memberships, are_complete, list_memberships }
import ./fleet { Fleet, Resource, is_well_formed }
import ./loads { Loads, are_exact, is_possible, shift, sum_profiles }
import ./plan {
  Limits, Move, Wave, after_moves, capacity_of, is_pinned, is_workable, load_of, must_stay_apart,
  one_more_move,
}
import ./wave_rules {
  are_workable, arriving, can_start, has_room_for, have_same_journeys, is_safe_wave, joined,
  keeps_apart, keeps_limits,
}

// Whether each wave keeps the limits, and its moves may run side by side.
pub fn may_run(fleet: Fleet, start: [Int], waves: [Wave], limits: Limits) -> Bool {
  proved require is_well_formed(fleet, start), is_workable(fleet, start, joined(waves))
  claim result == are_workable(fleet, start, waves, limits)

  memberships = list_memberships(fleet)
  var placement = copy start
  var cpu = sum_profiles(fleet, start, :cpu), memory = sum_profiles(fleet, start, :memory)
  for at, wave in waves {
    invariant placement == after_moves(start, joined(waves[..at]))
      and is_well_formed(fleet, placement)

    proof one_more_wave(fleet, start, waves, at)
    if not moves_each_once(wave) { return false }
    proof only_leavers_matter(fleet, placement, wave)
    is_safe = is_within(wave, limits)
      and not follows_rival(memberships, fleet, wave)
      and all_fit(cpu, fleet, placement, wave, :cpu)
      and all_fit(memory, fleet, placement, wave, :memory)

    // The test above is exactly the rule, so good waves are never refused.
    prove is_safe == (keeps_limits(wave, limits) and is_safe_wave(fleet, placement, wave))
    if not is_safe { return false }

    spec before = placement
    for made, move in wave {
      invariant placement == after_moves(before, wave[..made]) and is_well_formed(fleet, placement)
      invariant are_exact(cpu, fleet, placement, :cpu)
        and are_exact(memory, fleet, placement, :memory)

      shift(edit cpu, fleet, placement, move, :cpu)
      shift(edit memory, fleet, placement, move, :memory)
      placement[move.machine] = move.to
    }
  }

  true
}

fn is_within(wave: [Move], limits: Limits) -> Bool {
  proved require every move in wave { move.from != move.to }
  claim result == keeps_limits(wave, limits)

  var parts = Map<Int, Int>()
  for at, move in wave {
    invariant every host: Int {
      (parts.get(host) else 0) == wave[..at].count(each => each.from == host or each.to == host)
    }

    parts.increment(move.from)
    parts.increment(move.to)
  }

  not wave.is_empty()
    and (limits.at_once == 0 or wave.size <= limits.at_once)
    and parts.all((_, count) => count <= limits.per_host)
}

fn moves_each_once(wave: [Move]) -> Bool {
  claim result == are_distinct(wave)

  var seen = Set<Int>()
  for at, move in wave {
    invariant every machine: Int {
      seen.has(machine) == any each in wave[..at] { each.machine == machine }
    }

    if seen.has(move.machine) { return false }
    seen.add(move.machine)
  }

  true
}

// Whether a machine arrives where one of its group is leaving. Any other meeting would also happen
// if the moves were made one at a time.
fn follows_rival(memberships: Memberships, fleet: Fleet, wave: [Move]) -> Bool {
  proved require are_complete(memberships, fleet), are_distinct(wave)
  proved require every move in wave {
    0 <= move.machine < memberships.size and move.from != move.to
  }

  claim result == meets_a_leaver(fleet, wave)

  var leaving = Set<(Int, Int)>()
  for at, move in wave {
    invariant every group: Int {
      every host: Int {
        leaving.has((group, host)) == is_leaving(memberships, wave[..at], group, host)
      }
    }

    for count, own in memberships[move.machine] {
      invariant every group: Int {
        every host: Int {
          leaving.has((group, host))
            == (is_leaving(memberships, wave[..at], group, host)
              or (host == move.from and memberships[move.machine][..count].has(group)))
        }
      }

      leaving.add((own, move.from))
    }
  }

  wave.any(move => memberships[move.machine].any(group => leaving.has((group, move.to))))
}

fn all_fit(loads: Loads, fleet: Fleet, placement: [Int], wave: [Move], resource: Resource) -> Bool {
  proved require is_well_formed(fleet, placement), are_exact(loads, fleet, placement, resource)
  proved require every move in wave { is_possible(fleet, placement, move) }
  claim result == has_room_for(fleet, placement, wave, resource)

  by_host = wave.group_by(move => move.to)
  for host, arrivals in by_host {
    invariant every move in wave {
      _rest.has(move.to) or fits_all(fleet, placement, wave, move.to, resource, fleet.hours())
    }

    for hour, load in loads[host] {
      invariant fits_all(fleet, placement, wave, host, resource, hour)

      added = arrivals.sum(move => Int(fleet.machines[move.machine].profile(resource)[hour]))
      prove added == arriving(fleet, wave, host, hour, resource)

      if load + added > fleet.hosts[host].capacity(resource) { return false }
    }
  }

  true
}

// Whether one list only reorders the other, and keeps the order of each machine's moves.
pub fn only_reorders(a: [Move], b: [Move]) -> Bool {
  claim result == have_same_journeys(a, b)

  list_journeys(a) == list_journeys(b)
}

fn list_journeys(moves: [Move]) -> Map<Int, List<Move>> {
  claim every machine: Int {
    journey = moves.filter(move => move.machine == machine)
    if result.get(machine) is some(found) {
      found == journey and found.size > 0
    } else {
      journey.size == 0
    }
  }

  moves.group_by(move => move.machine)
}
