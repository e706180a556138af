// Why the quick tests of a wave are enough, given that its moves are workable one at a time.

part of wave_check

proof fn one_more_wave(fleet: Fleet, start: [Int], waves: [Wave], at: Int) {
  require 0 <= at < waves.size, is_workable(fleet, start, joined(waves))

  spec before = after_moves(start, joined(waves[..at]))
  claim is_workable(fleet, before, waves[at])
  claim after_moves(start, joined(waves[..at + 1])) == after_moves(before, waves[at])

  prove joined(waves) == joined(waves[..at + 1]) + joined(waves[at + 1..])

  more_moves(fleet, start, joined(waves[..at]), waves[at])
}

proof fn more_moves(fleet: Fleet, start: [Int], first: [Move], rest: [Move]) {
  decreases rest.size
  claim after_moves(start, first + rest) == after_moves(after_moves(start, first), rest)
  claim is_workable(fleet, start, first + rest)
    == (is_workable(fleet, start, first) and is_workable(fleet, after_moves(start, first), rest))

  if rest.last() is some(last) {
    spec others = rest[..rest.size - 1]
    more_moves(fleet, start, first, others)
    one_more_move(fleet, start, first + others, last)
  }
}

spec fn are_distinct(wave: [Move]) -> Bool {
  every at, move in wave {
    every earlier in 0..at { wave[earlier].machine != move.machine }
  }
}

// Where a machine is after the first `count` moves of a wave.
proof fn partway(placement: [Int], wave: [Move], count: Int, machine: Int) {
  require are_distinct(wave), 0 <= count <= wave.size, 0 <= machine < placement.size
  decreases count

  spec host = after_moves(placement, wave[..count])[machine]
  claim host == placement[machine] or any at in 0..count { wave[at].machine == machine }
  claim every at in 0..count {
    if wave[at].machine == machine { host == wave[at].to }
  }

  if count > 0 { partway(placement, wave, count - 1, machine) }
}

// In its first hours, the host can hold all that it has and all of the wave's arrivals.
spec fn fits_all(
  fleet: Fleet,
  placement: [Int],
  wave: [Move],
  host: Int,
  resource: Resource,
  hours: Int,
) -> Bool {
  every hour in 0..hours {
    load_of(fleet, placement, host, hour, resource) + arriving(fleet, wave, host, hour, resource)
      <= capacity_of(fleet, host, resource)
  }
}

spec fn is_leaving(memberships: Memberships, moves: [Move], group: Int, host: Int) -> Bool {
  any move in moves {
    move.from == host and memberships.get(move.machine) is some(groups) and groups.has(group)
  }
}

spec fn meets_a_leaver(fleet: Fleet, wave: [Move]) -> Bool {
  any a in wave {
    any b in wave {
      a.to == b.from and must_stay_apart(fleet, a.machine, b.machine)
    }
  }
}

proof fn only_leavers_matter(fleet: Fleet, placement: [Int], wave: [Move]) {
  require is_workable(fleet, placement, wave), are_distinct(wave)
  claim can_start(fleet, placement, wave)
  claim keeps_apart(fleet, placement, wave) == not meets_a_leaver(fleet, wave)

  prove every at, move in wave {
    is_possible(fleet, placement, move) and not is_pinned(fleet, move.machine)
  } by {
    partway(placement, wave, at, move.machine)
  }

  prove every at, move in wave {
    every other in 0..placement.size {
      if must_stay_apart(fleet, move.machine, other) and placement[other] == move.to {
        meets_a_leaver(fleet, wave)
      }
    }
  } by {
    partway(placement, wave, at, other)
  }

  prove every at, move in wave {
    every earlier in 0..at {
      if must_stay_apart(fleet, move.machine, wave[earlier].machine) { wave[earlier].to != move.to }
    }
  } by {
    partway(placement, wave, at, wave[earlier].machine)
  }
}

// A machine ends where its last move takes it, so the order among machines doesn't matter.
pub proof fn journeys_decide_all(start: [Int], a: [Move], b: [Move]) {
  require have_same_journeys(a, b)
  claim after_moves(start, a) == after_moves(start, b)
  claim every move in a { b.has(move) }

  prove every machine in 0..start.size {
    after_moves(start, a)[machine] == after_moves(start, b)[machine]
  } by {
    ends_with_journey(start, a, machine)
    ends_with_journey(start, b, machine)
  }

  prove every move in a { b.has(move) } by {
    prove a.filter(each => each.machine == move.machine).has(move)
  }
}

proof fn ends_with_journey(start: [Int], moves: [Move], machine: Int) {
  require 0 <= machine < start.size
  decreases moves.size

  spec journey = moves.filter(move => move.machine == machine)
  claim after_moves(start, moves)[machine]
    == if journey.last() is some(last) { last.to } else { start[machine] }

  if moves.last() is some(last) { ends_with_journey(start, moves[..moves.size - 1], machine) }
}
