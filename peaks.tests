import ./audit { expect_sound_plan, plan_for }
import ./fleet { Host, Machine }
import ./model
import ./plan { Overload }
import ./samples { hosts_of, move, pinned, using }

test "the placement is rewritten, and what can't be helped is reported" {
  fleet = Fleet {
    machines: [pinned([12, 1]), using([3, 1]), using([1, 9])],
    hosts: hosts_of([10, 10]),
  }

  var placement = [0, 0, 1]
  plan = rebalance(fleet, edit placement, 5)
  expect plan.moves == [move(1, 0, 1)] and placement == [0, 1, 1]
  expect plan.overloads == [Overload { host: 0, hour: 0, resource: :cpu, load: 12, capacity: 10 }]
}

test "a refused call leaves the placement alone" {
  fleet = Fleet { machines: [using([9]), using([9])], hosts: hosts_of([10, 10]) }
  var placement = [0, 0]
  expect rebalance(fleet, edit placement, -1) fails :negative_budget
  expect rebalance(Fleet { ..fleet, apart: [[2]] }, edit placement, 1) fails :unknown_machine(0)
  expect placement == [0, 0]
}

test "plans for crowded fleets keep every rule" {
  goal = each(Goal.all)
  for seed in 0..600 {
    (fleet, start) = model.random_fleet(u64(seed), 1 + seed % 14, 1 + seed % 5)
    expect_sound_plan(fleet, start, if seed % 3 == 0 { seed % 4 } else { Int.max_value() }, goal)
  }
}

test "plans for larger and more varied fleets keep every rule" {
  set_time_limit(120s)
  (seed, goal) = (each(0..60), each(Goal.all))
  (fleet, start) = model.varied_fleet(u64(seed), [40, 60, 75, 90, 120][seed % 5])
  expect_sound_plan(fleet, start, if seed % 3 == 0 { seed } else { Int.max_value() }, goal)
}

// `stet test --for` goes on drawing new fleets for this one.
test "the plan for any varied fleet keeps every rule" (
  seed: u64,
  fill: u8,
  budget: u16,
  goal: Goal,
) {
  set_time_limit(120s)
  (fleet, start) = model.varied_fleet(seed, 30 + fill % 70)
  expect_sound_plan(fleet, start, budget, goal)
}

type Third = Int where 0 <= it < 3

test "plans for any numbers keep every rule" (
  rows: [([u32; 4], Third); 6],
  capacities: [[u32; 2]; 3],
  budget: Size,
  goal: Goal,
) {
  var fleet = Fleet {
    machines: [],
    hosts: capacities.map(has => Host { cpu: has[0], memory: has[1] }),
  }

  for (uses, _) in rows {
    fleet.machines.push(Machine { cpu: copy uses[..2], memory: copy uses[2..] })
  }

  expect_sound_plan(fleet, rows.map(row => Int(row.1)), budget, goal)
}

test "small fleets are mostly cleared if they can be, and by the fewest moves" {
  set_time_limit(120s)
  var solvable = 0, solved = 0, shortest = 0
  for seed in 0..1500 {
    (fleet, start) = model.random_fleet(u64(seed), 8, 4)
    fewest = model.fewest_moves(fleet, start) else continue
    if fewest == 0 { continue }
    plan = plan_for(fleet, start, 99)
    solvable += 1
    if plan.overloads.is_empty() { solved += 1 }
    if plan.overloads.is_empty() and plan.moves.size == fewest { shortest += 1 }
  }

  // The search is a heuristic. These are its measured scores, which mustn't get worse.
  expect solvable == 940
  expect solved >= 896
  expect shortest >= 880
}
