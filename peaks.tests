import ./audit { expect_sound_plan, plan_for }
import ./fleet { Host, Machine }
import ./model
import ./plan { Move, Overload }
import ./samples { hosts_of, move, pinned, using }
import ./wave_model

test "the placement is rewritten, and what can't be helped is reported" {
  fleet = Fleet {
    machines: [pinned([12, 1]), using([3, 1]), using([1, 9])],
    hosts: hosts_of([10, 10]),
  }

  var placement = [0, 0, 1]
  plan = rebalance(fleet, edit placement, 5)
  expect plan.moves == [move(1, 0, 1)] and placement == [0, 1, 1]
  expect plan.overloads == [Overload { host: 0, hour: 0, resource: :cpu, load: 12, capacity: 10 }]
}

test "a refused call leaves the placement alone" {
  fleet = Fleet { machines: [using([9]), using([9])], hosts: hosts_of([10, 10]) }
  var placement = [0, 0]
  expect rebalance(fleet, edit placement, -1) fails :negative_budget
  expect rebalance(Fleet { ..fleet, apart: [[2]] }, edit placement, 1) fails :unknown_machine(0)
  expect placement == [0, 0]
}

test "plans for crowded fleets keep every rule" {
  goal = each(Goal.all)
  for seed in 0..600 {
    (fleet, start) = model.random_fleet(u64(seed), 1 + seed % 14, 1 + seed % 5)
    expect_sound_plan(fleet, start, if seed % 3 == 0 { seed % 4 } else { Int.max_value() }, goal)
  }
}

test "plans for larger and more varied fleets keep every rule" {
  set_time_limit(120s)
  (seed, goal) = (each(0..60), each(Goal.all))
  (fleet, start) = model.varied_fleet(u64(seed), [40, 60, 75, 90, 120][seed % 5])
  expect_sound_plan(fleet, start, if seed % 3 == 0 { seed } else { Int.max_value() }, goal)
}

// `stet test --for` goes on drawing new fleets for this one.
test "the plan for any varied fleet keeps every rule" (
  seed: u64,
  fill: u8,
  budget: u16,
  goal: Goal,
) {
  set_time_limit(120s)
  (fleet, start) = model.varied_fleet(seed, 30 + fill % 70)
  expect_sound_plan(fleet, start, budget, goal)
}

type Third = Int where 0 <= it < 3

test "plans for any numbers keep every rule" (
  rows: [([u32; 4], Third); 6],
  capacities: [[u32; 2]; 3],
  budget: Size,
  goal: Goal,
) {
  var fleet = Fleet {
    machines: [],
    hosts: capacities.map(has => Host { cpu: has[0], memory: has[1] }),
  }

  for (uses, _) in rows {
    fleet.machines.push(Machine { cpu: copy uses[..2], memory: copy uses[2..] })
  }

  expect_sound_plan(fleet, rows.map(row => Int(row.1)), budget, goal)
}

test "small fleets are mostly cleared if they can be, and by the fewest moves" {
  set_time_limit(120s)
  var solvable = 0, solved = 0, shortest = 0
  for seed in 0..1500 {
    (fleet, start) = model.random_fleet(u64(seed), 8, 4)
    fewest = model.fewest_moves(fleet, start) else continue
    if fewest == 0 { continue }
    plan = plan_for(fleet, start, 99)
    solvable += 1
    if plan.overloads.is_empty() { solved += 1 }
    if plan.overloads.is_empty() and plan.moves.size == fewest { shortest += 1 }
  }

  // The search is a heuristic. These are its measured scores, which mustn't get worse.
  expect solvable == 940
  expect solved >= 896
  expect shortest >= 880
}

// The cases that the owner gave for waves. Each has a budget of 9, and leaves no overload.
fn waves_for(fleet: Fleet, start: [Int], limits: Limits, goal: Goal = :relieve) -> List<Wave> {
  plan = plan_for(fleet, start, 9, goal, limits)
  expect plan.overloads.is_empty() and plan.waves.flat_map(wave => wave) == plan.moves
  plan.waves
}

fn moves_for(fleet: Fleet, start: [Int]) -> List<Move> {
  plan = plan_for(fleet, start, 9)
  expect plan.overloads.is_empty() and plan.waves.is_empty()
  plan.moves
}

fn four_machines(capacity: u32) -> Fleet {
  Fleet {
    machines: [pinned([10]), using([6]), using([6]), using([6])],
    hosts: hosts_of(List.filled(4, capacity)),
  }
}

test "waves keep both limits" {
  (fleet, start) = (four_machines(10), [0, 0, 0, 0])
  (a, b, c) = (move(1, 0, 1), move(2, 0, 2), move(3, 0, 3))
  expect moves_for(fleet, start) == [a, b, c]
  expect waves_for(fleet, start, Limits { per_host: 3 }) == [[a, b, c]]
  expect waves_for(fleet, start, Limits { per_host: 2 }) == [[a, b], [c]]
  expect waves_for(fleet, start, Limits { per_host: 3, at_once: 2 }) == [[a, b], [c]]
  expect waves_for(fleet, start, Limits { per_host: 1 }) == [[a], [b], [c]]
  expect waves_for(fleet, start, Limits { per_host: 3, at_once: 1 }) == [[a], [b], [c]]
}

test "a move overtakes one that waits for room" {
  fleet = Fleet {
    machines: [using([7]), using([6]), using([6]), using([2])],
    hosts: hosts_of([10, 6, 4, 10]),
  }

  (a, b, c) = (move(0, 1, 3), move(1, 2, 1), move(2, 2, 0))
  expect moves_for(fleet, [1, 2, 2, 3]) == [a, b, c]
  expect waves_for(fleet, [1, 2, 2, 3], Limits { per_host: 9 }) == [[a, c], [b]]
}

test "a move waits for a rival to leave" {
  fleet = Fleet {
    machines: [pinned([9]), using([6]), using([1])],
    hosts: hosts_of([10, 10, 2]),
    apart: [[1, 2]],
  }

  expect waves_for(fleet, [0, 0, 1], Limits { per_host: 9 }) == [[move(2, 1, 2)], [move(1, 0, 1)]]
}

test "a wave's arrivals add up" {
  fleet = Fleet {
    machines: [using([7]), using([2]), pinned([7]), using([6]), using([4])],
    hosts: hosts_of([10, 10, 10]),
  }

  (a, b, c) = (move(3, 2, 1), move(1, 1, 0), move(4, 2, 1))
  expect moves_for(fleet, [0, 1, 2, 2, 2]) == [a, b, c]
  expect waves_for(fleet, [0, 1, 2, 2, 2], Limits { per_host: 9 }) == [[a, b], [c]]
}

test "every hour counts in a wave" {
  var fleet = Fleet {
    machines: [pinned([10, 10]), using([8, 1]), using([4, 4]), pinned([10, 10]), using([1, 6])],
    hosts: hosts_of([10, 10, 4, 10]),
  }

  start = [0, 0, 1, 3, 3]
  (a, b, c) = (move(4, 3, 1), move(2, 1, 2), move(1, 0, 1))
  expect waves_for(fleet, start, Limits { per_host: 2 }) == [[a, b], [c]]
  expect waves_for(fleet, start, Limits { per_host: 1 }) == [[a], [b], [c]]
  fleet.machines[4] = using([1, 7])
  expect waves_for(fleet, start, Limits { per_host: 2 }) == [[b], [c, a]]
}

test "relief gets its place in a wave before consolidation" {
  fleet = Fleet {
    machines: [pinned([10]), using([3]), pinned([2]), using([1])],
    hosts: hosts_of([10, 10, 10]),
  }

  (relief, gain) = (move(1, 0, 1), move(3, 2, 1))
  expect waves_for(fleet, [0, 0, 1, 2], Limits { per_host: 2 }, :consolidate) == [[relief, gain]]
  expect waves_for(fleet, [0, 0, 1, 2], Limits { per_host: 1 }, :consolidate) == [[relief], [gain]]
}

test "a plan with no moves has no waves" {
  expect waves_for(four_machines(28), [0, 0, 0, 0], Limits { per_host: 2 }).is_empty()
}

test "limits that make no sense are refused" {
  fleet = four_machines(10)
  var placement = [0, 0, 0, 0]
  expect rebalance(fleet, edit placement, 9, limits: Limits { per_host: -1 }) fails :negative_limit
  expect rebalance(fleet, edit placement, 9, limits: Limits {
    per_host: 2,
    at_once: -1,
  }) fails :negative_limit

  expect rebalance(fleet, edit placement, 9, limits: Limits {
    at_once: 5,
  }) fails :limit_without_waves

  expect placement == [0, 0, 0, 0]
}

// Plans with waves and without, and checks that only the order differs.
fn expect_sound_waves(fleet: Fleet, start: [Int], budget: Int, goal: Goal, limits: Limits) {
  plain = plan_for(fleet, start, budget, goal)
  plan = plan_for(fleet, start, budget, goal, limits)
  expect model.carried_out(fleet, start, plan.moves) == model.carried_out(fleet, start, plain.moves)
  expect plan.overloads == plain.overloads
  expect plan.moves == plan.waves.flat_map(wave => wave)
  wave_model.expect_good(fleet, start, plain.moves, plan.waves, limits)
}

test "waves for crowded fleets keep every rule" {
  set_time_limit(120s)
  goal = each(Goal.all)
  for seed in 0..400 {
    (fleet, start) = model.random_fleet(u64(seed), 6 + seed % 17, 3 + seed % 5)
    expect_sound_waves(fleet, start, 99, goal, Limits { per_host: 1 + seed % 3, at_once: seed % 4 })
  }
}

type Positive = Int where it > 0

test "waves for any limits keep every rule" (
  seed: u64,
  budget: Size,
  goal: Goal,
  per_host: Positive,
  at_once: Size,
) {
  (fleet, start) = model.random_fleet(seed, 12, 5)
  expect_sound_waves(fleet, start, budget, goal, Limits { per_host, at_once })
}
