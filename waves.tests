import random
import ./audit { plan_for }
import ./model
import ./peaks { rebalance }
import ./plan { Goal }
import ./samples { hosts_of, move, pinned, using }
import ./wave_model

const loose = Limits { per_host: 9 }

test "a move doesn't overtake one that needs its room on the way through" {
  // Machine 0 parks on host 2 once machine 3 has left. Machine 2 would fit there at once.
  fleet = Fleet {
    machines: [using([8]), using([8]), using([5]), using([3])],
    hosts: hosts_of([10, 10, 10, 5, 3]),
  }

  moves = [move(3, 2, 4), move(0, 0, 2), move(1, 1, 0), move(0, 2, 1), move(2, 3, 2)]
  expect schedule(fleet, [0, 1, 3, 2], moves, loose) == moves.map(each => List.filled(1, each))
}

test "a move doesn't overtake a rival that's on its way through" {
  fleet = Fleet {
    machines: [using([1]), using([1])],
    hosts: hosts_of([9, 9, 9, 9]),
    apart: [[0, 1]],
  }

  moves = [move(0, 0, 2), move(0, 2, 3), move(1, 1, 2)]
  expect schedule(fleet, [0, 1], moves, loose) == moves.map(each => List.filled(1, each))
}

test "a place in a wave goes to the first move, even if a later one made room for it" {
  // Move 2 was listed after move 1 for its room, but move 4 makes enough of it sooner.
  fleet = Fleet {
    machines: [using([1]), using([5]), using([5]), using([1]), using([5])],
    hosts: hosts_of([1, 10, 5, 10, 10, 1]),
    apart: [[0, 1], [0, 3]],
  }

  moves = [move(0, 3, 0), move(1, 1, 3), move(2, 2, 1), move(3, 5, 3), move(4, 1, 4)]
  expect schedule(fleet, [3, 1, 2, 5, 1], moves, Limits { per_host: 9, at_once: 2 })
    == [[moves[0], moves[4]], [moves[1], moves[2]], [moves[3]]]
}

fn expect_good_waves_for_a_walk(seed: u64) {
  var rng = random.new(seed +% 1)
  (fleet, start) = model.random_fleet(seed, 4 + rng.below(14), 3 + rng.below(5))
  moves = model.random_walk(fleet, start, 100, edit rng)
  limits = Limits { per_host: 1 + rng.below(4), at_once: rng.below(2) * rng.below(5) }
  wave_model.expect_good(fleet, start, moves, schedule(fleet, start, moves, limits), limits)
}

test "waves for random walks keep every rule" {
  set_time_limit(120s)
  for seed in 0..2_000 { expect_good_waves_for_a_walk(u64(seed)) }
}

// `stet test --for` goes on drawing new walks for this one.
test "waves for any walk keep every rule" (seed: u64) { expect_good_waves_for_a_walk(seed) }

// The waves of a whole plan, which has a budget of 9 and has to leave no overload.
fn waves_for(fleet: Fleet, start: [Int], limits: Limits, goal: Goal = :relieve) -> List<Wave> {
  plan = plan_for(fleet, start, 9, goal, limits)
  expect plan.overloads.is_empty() and plan.waves.flat_map(wave => wave) == plan.moves
  plan.waves
}

fn moves_for(fleet: Fleet, start: [Int]) -> List<Move> {
  plan = plan_for(fleet, start, 9)
  expect plan.overloads.is_empty() and plan.waves.is_empty()
  plan.moves
}

fn four_machines(capacity: u32) -> Fleet {
  Fleet {
    machines: [pinned([10]), using([6]), using([6]), using([6])],
    hosts: hosts_of(List.filled(4, capacity)),
  }
}

test "waves keep both limits" {
  (fleet, start) = (four_machines(10), [0, 0, 0, 0])
  (a, b, c) = (move(1, 0, 1), move(2, 0, 2), move(3, 0, 3))
  expect moves_for(fleet, start) == [a, b, c]
  expect waves_for(fleet, start, Limits { per_host: 3 }) == [[a, b, c]]
  expect waves_for(fleet, start, Limits { per_host: 2 }) == [[a, b], [c]]
  expect waves_for(fleet, start, Limits { per_host: 3, at_once: 2 }) == [[a, b], [c]]
  expect waves_for(fleet, start, Limits { per_host: 1 }) == [[a], [b], [c]]
  expect waves_for(fleet, start, Limits { per_host: 3, at_once: 1 }) == [[a], [b], [c]]
}

test "a move overtakes one that waits for room" {
  fleet = Fleet {
    machines: [using([7]), using([6]), using([6]), using([2])],
    hosts: hosts_of([10, 6, 4, 10]),
  }

  (a, b, c) = (move(0, 1, 3), move(1, 2, 1), move(2, 2, 0))
  expect moves_for(fleet, [1, 2, 2, 3]) == [a, b, c]
  expect waves_for(fleet, [1, 2, 2, 3], Limits { per_host: 9 }) == [[a, c], [b]]
}

test "a move waits for a rival to leave" {
  fleet = Fleet {
    machines: [pinned([9]), using([6]), using([1])],
    hosts: hosts_of([10, 10, 2]),
    apart: [[1, 2]],
  }

  expect waves_for(fleet, [0, 0, 1], Limits { per_host: 9 }) == [[move(2, 1, 2)], [move(1, 0, 1)]]
}

test "a wave's arrivals add up" {
  fleet = Fleet {
    machines: [using([7]), using([2]), pinned([7]), using([6]), using([4])],
    hosts: hosts_of([10, 10, 10]),
  }

  (a, b, c) = (move(3, 2, 1), move(1, 1, 0), move(4, 2, 1))
  expect moves_for(fleet, [0, 1, 2, 2, 2]) == [a, b, c]
  expect waves_for(fleet, [0, 1, 2, 2, 2], Limits { per_host: 9 }) == [[a, b], [c]]
}

test "every hour counts in a wave" {
  var fleet = Fleet {
    machines: [pinned([10, 10]), using([8, 1]), using([4, 4]), pinned([10, 10]), using([1, 6])],
    hosts: hosts_of([10, 10, 4, 10]),
  }

  start = [0, 0, 1, 3, 3]
  (a, b, c) = (move(4, 3, 1), move(2, 1, 2), move(1, 0, 1))
  expect waves_for(fleet, start, Limits { per_host: 2 }) == [[a, b], [c]]
  expect waves_for(fleet, start, Limits { per_host: 1 }) == [[a], [b], [c]]
  fleet.machines[4] = using([1, 7])
  expect waves_for(fleet, start, Limits { per_host: 2 }) == [[b], [c, a]]
}

test "relief gets its place in a wave before consolidation" {
  fleet = Fleet {
    machines: [pinned([10]), using([3]), pinned([2]), using([1])],
    hosts: hosts_of([10, 10, 10]),
  }

  (relief, gain) = (move(1, 0, 1), move(3, 2, 1))
  expect waves_for(fleet, [0, 0, 1, 2], Limits { per_host: 2 }, :consolidate) == [[relief, gain]]
  expect waves_for(fleet, [0, 0, 1, 2], Limits { per_host: 1 }, :consolidate) == [[relief], [gain]]
}

test "a plan with no moves has no waves" {
  expect waves_for(four_machines(28), [0, 0, 0, 0], Limits { per_host: 2 }).is_empty()
}

test "limits for waves that make no sense are refused" {
  fleet = four_machines(10)
  var placement = [0, 0, 0, 0]
  expect rebalance(fleet, edit placement, 9, limits: Limits { per_host: -1 }) fails :negative_limit
  expect rebalance(fleet, edit placement, 9, limits: Limits {
    per_host: 2,
    at_once: -1,
  }) fails :negative_limit

  expect rebalance(fleet, edit placement, 9, limits: Limits {
    at_once: 5,
  }) fails :limit_without_waves

  expect placement == [0, 0, 0, 0]
}

// Plans with waves and without, and checks that only the order differs.
fn expect_sound_waves(fleet: Fleet, start: [Int], budget: Int, goal: Goal, limits: Limits) {
  plain = plan_for(fleet, start, budget, goal)
  plan = plan_for(fleet, start, budget, goal, limits)
  expect model.carried_out(fleet, start, plan.moves) == model.carried_out(fleet, start, plain.moves)
  expect plan.overloads == plain.overloads
  expect plan.moves == plan.waves.flat_map(wave => wave)
  wave_model.expect_good(fleet, start, plain.moves, plan.waves, limits)
}

test "waves for crowded fleets keep every rule" {
  set_time_limit(120s)
  goal = each(Goal.all)
  for seed in 0..400 {
    (fleet, start) = model.random_fleet(u64(seed), 6 + seed % 17, 3 + seed % 5)
    expect_sound_waves(fleet, start, 99, goal, Limits { per_host: 1 + seed % 3, at_once: seed % 4 })
  }
}

type Positive = Int where it > 0

test "waves for any limits keep every rule" (
  seed: u64,
  budget: Size,
  goal: Goal,
  per_host: Positive,
  at_once: Size,
) {
  (fleet, start) = model.random_fleet(seed, 12, 5)
  expect_sound_waves(fleet, start, budget, goal, Limits { per_host, at_once })
}
