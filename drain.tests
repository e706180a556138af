import ./audit { expect_sound_plan, plan_for }
import ./drain_model { quickest_drain, with_marks }
import ./fleet { Host }
import ./model
import ./peaks { rebalance }
import ./plan { Goal, Limits, Overload, Plan }
import ./racks { Rack, Site }
import ./samples { hosts_of, move, pinned, using }
import ./wave_model

test "a draining host takes nothing, and is listed though it was empty already" {
  fleet = Fleet { machines: [using([7]), using([6])], hosts: hosts_of([10, 10], draining: [1]) }
  plan = plan_for(fleet, [0, 0], each(9, 0))
  expect plan.moves.is_empty() and plan.drained == [1]
  expect plan.overloads == [Overload { host: 0, hour: 0, resource: :cpu, load: 13, capacity: 10 }]
}

test "a host isn't listed if it isn't draining, or holds even an idle machine" {
  fleet = Fleet { machines: [using([0])], hosts: hosts_of([9, 9, 9, 9], draining: [0, 1, 3]) }
  expect plan_for(fleet, [1], 0).drained == [0, 3]
}

test "in a fleet with no machines, every draining host is listed" {
  fleet = Fleet { machines: [], hosts: hosts_of([9, 9, 9], draining: [0, 2]) }
  var placement = List<Int>()
  expect rebalance(fleet, edit placement, 9).drained == [0, 2]
}

test "an idle machine leaves too, though nothing is overloaded" {
  var fleet = Fleet {
    machines: [using([3]), using([0]), using([4])],
    hosts: hosts_of([10, 10], draining: [0]),
  }

  plan = plan_for(fleet, [0, 0, 1])
  expect plan.moves == [move(0, 0, 1), move(1, 0, 1)] and plan.drained == [0]
  fleet.hosts[0].is_draining = false
  expect plan_for(fleet, [0, 0, 1]) == Plan { moves: [], overloads: [], waves: [], drained: [] }
}

test "room is made for a drain, in an earlier wave" {
  fleet = Fleet { machines: [using([8]), using([3])], hosts: hosts_of([10, 10, 4], draining: [0]) }
  (a, b) = (move(1, 1, 2), move(0, 0, 1))
  expected = Plan { moves: [a, b], overloads: [], waves: [], drained: [0] }
  expect plan_for(fleet, [0, 1]) == expected
  expect plan_for(fleet, [0, 1], limits: Limits { per_host: 2 })
    == Plan { ..expected, waves: [[a], [b]] }
}

test "overloads get the budget before a drain does" {
  machines = [using([9]), using([4]), using([2])]
  fleet = Fleet { machines, hosts: hosts_of([10, 10, 6], draining: [1]) }
  (short, full) = (plan_for(fleet, [0, 0, 1], 1), plan_for(fleet, [0, 0, 1], 2))
  expect short.moves == [move(1, 0, 2)] and short.drained.is_empty()
  expect full.moves == [move(1, 0, 2), move(2, 1, 2)] and full.drained == [1]
}

test "a drain gets the budget before consolidation does" {
  machines = [using([5]), using([1]), using([2])]
  fleet = Fleet { machines, hosts: hosts_of([20, 1, 8], draining: [0]) }
  budget = each(1, 9)
  plan = plan_for(fleet, [0, 1, 2], budget, :consolidate)
  expect plan.moves == [move(0, 0, 2), move(1, 1, 2)].first_items(budget) and plan.drained == [0]
}

test "a drained machine's peak goes into a valley, or else to an empty host" {
  (noon, to) = each((1, 2), (4, 3))
  machines = [using([7, 1]), using([7, 1]), using([u32(noon), 7])]
  plan = plan_for(Fleet { machines, hosts: hosts_of([10, 10, 10, 10], draining: [0]) }, [0, 1, 2])
  expect plan.moves == [move(0, 0, to)] and plan.drained == [0]
}

test "a machine that's pinned, too large or kept out by a rival stays, and the others leave" {
  (stayer, rival) = each((pinned([1]), 0), (using([11]), 0), (using([2]), 2))
  fleet = Fleet {
    machines: [stayer, using([1]), using([1])],
    hosts: hosts_of([20, 10], draining: [0]),
    apart: [[0, rival]],
  }

  plan = plan_for(fleet, [0, 0, 1], 9, each(Goal.all))
  expect plan.moves == [move(1, 0, 1)] and plan.drained.is_empty()
}

test "room is made for a drain two deep, or by many moves" {
  machines = [using([9]), using([6]), using([4])]
  deep = Fleet { machines, hosts: hosts_of([9, 9, 6, 4], draining: [0]) }
  expect plan_for(deep, [0, 1, 2]).moves == [move(2, 2, 3), move(1, 1, 2), move(0, 0, 1)]
  expect plan_for(deep, [0, 1, 2], 2).moves.is_empty()

  wide = Fleet { ..deep, machines: machines[..2] + List.filled(4, using([1])) }
  expect plan_for(wide, [0, 1, 2, 2, 2, 2], 6).drained == [0]
  expect plan_for(wide, [0, 2, 1, 1, 1, 1], 5).drained == [0]
}

test "the quickest drain comes first, and what's left of the budget starts the next" {
  fleet = Fleet { machines: List.filled(4, using([1])), hosts: hosts_of([10, 10, 10], [0, 1]) }
  budget = each(1..=3)
  plan = plan_for(fleet, [0, 0, 1, 2], budget)
  expect plan.moves == [move(2, 1, 2), move(0, 0, 2), move(1, 0, 2)].first_items(budget)
  expect plan.drained == [0, 1].last_items(if budget == 3 { 2 } else { 1 })
}

test "the moves that make room count toward how quick a drain is" {
  // Host 0's one machine takes 10 moves, since 9 have to leave host 2. Host 1 takes 6.
  fleet = Fleet {
    machines: [using([9])] + List.filled(15, using([1])),
    hosts: hosts_of([9, 9, 9, 8, 8], draining: [0, 1]),
  }

  budget = each(1..=16)
  plan = plan_for(fleet, [0] + List.filled(6, 1) + List.filled(9, 2), budget)
  expect plan.moves[..min(budget, 6)].all(step => step.from == 1)
  expect plan.drained.has(1) == (budget >= 6) and plan.drained.has(0) == (budget == 16)
}

test "a host that can't be emptied comes last, even if the budget can't empty the other" {
  machines = [each(pinned([1]), using([11]))] + List.filled(4, using([1]))
  fleet = Fleet { machines, hosts: hosts_of([20, 10, 10], draining: [0, 1]) }
  budget = each(1..=5)
  sources = plan_for(fleet, [0, 0, 1, 1, 1], budget).moves.map(step => step.from)
  expect sources == [1, 1, 1, 0].first_items(budget)
}

test "a drain that can't finish starts with the machines that need no room made" {
  machines = [using([8]), using([1]), using([1]), using([3])]
  fleet = Fleet { machines, hosts: hosts_of([10, 10, 4], draining: [0]) }
  expect plan_for(fleet, [0, 0, 0, 1], 2).moves == [move(1, 0, 1), move(2, 0, 1)]
}

test "a host of no capacity takes an idle machine, unless it's draining too" {
  var site = Site.of([Rack { hosts: 1, capacity: 10, machines: [0], is_draining: true }])
  site.fleet.hosts.push(Host { cpu: 0, memory: 0 })
  expect plan_for(site.fleet, site.placement)
    == Plan { moves: [move(0, 0, 1)], overloads: [], waves: [], drained: [0] }

  site.fleet.hosts[1].is_draining = true
  expect plan_for(site.fleet, site.placement)
    == Plan { moves: [], overloads: [], waves: [], drained: [1] }
}

test "rivals that start together are left there, and a drain doesn't send them to one host" {
  var site =
    Site.of([Rack { hosts: 1, capacity: 10, machines: [3, 4] }, Rack { hosts: 1, capacity: 10 }])
  site.fleet.apart = [[0, 1]]
  goal = each(Goal.all)
  empty = Plan { moves: [], overloads: [], waves: [], drained: [] }
  expect plan_for(site.fleet, site.placement, 9, goal) == empty

  site.fleet.hosts[0].is_draining = true
  expect plan_for(site.fleet, site.placement, 9, goal) == Plan { ..empty, moves: [move(1, 0, 1)] }
}

test "drains of crowded fleets keep every rule" {
  set_time_limit(120s)
  goal = each(Goal.all)
  for seed in 0..600 {
    (fleet, start) = model.random_fleet(u64(seed), 1 + seed % 14, 2 + seed % 5)
    budget = if seed % 3 == 0 { seed % 4 } else { Int.max_value() }
    expect_sound_plan(with_marks(fleet, u64(seed)), start, budget, goal)
  }
}

test "the drain of any varied fleet keeps every rule" (
  seed: u64,
  fill: u8,
  budget: u16,
  goal: Goal,
) {
  set_time_limit(120s)
  (fleet, start) = model.varied_fleet(seed, 10 + fill % 70)
  expect_sound_plan(with_marks(fleet, seed), start, budget, goal)
}

test "a drain's moves go in waves like any others" {
  set_time_limit(120s)
  for seed in 0..300 {
    (unmarked, start) = model.random_fleet(u64(seed), 6 + seed % 17, 4 + seed % 5)
    fleet = with_marks(unmarked, u64(seed))
    limits = Limits { per_host: 1 + seed % 3, at_once: seed % 4 }
    (plain, plan) = (plan_for(fleet, start, 99), plan_for(fleet, start, 99, :relieve, limits))
    expect plan.drained == plain.drained
    wave_model.expect_good(fleet, start, plain.moves, plan.waves, limits)
  }
}

test "draining never leaves more hosts overloaded than leaving the marked hosts alone would" {
  set_time_limit(120s)
  for seed in 0..600 {
    (unmarked, start) = model.random_fleet(u64(seed), 6 + seed % 11, 4 + seed % 5)
    var fleet = with_marks(unmarked, u64(seed))
    for each in model.overloads_of(fleet, start) { fleet.hosts[each.host].is_draining = false }

    // Here the marked hosts take nothing, and give up nothing.
    var frozen = copy fleet
    for machine, host in start {
      if fleet.hosts[host].is_draining { frozen.machines[machine].is_pinned = true }
    }

    budget = [1, 2, 3, 99][seed % 4]
    end = model.carried_out(fleet, start, plan_for(fleet, start, budget).moves)
    frozen_end = model.carried_out(frozen, start, plan_for(frozen, start, budget).moves)
    expect model.overloaded_hosts(fleet, end) <= model.overloaded_hosts(frozen, frozen_end)
  }
}

test "a budget that's just enough to drain a host mostly does" {
  set_time_limit(120s)
  var possible = 0, found = 0, quickest = 0
  for seed in 0..20_000 {
    (unmarked, start) = model.random_fleet(u64(seed), 8, 4)
    if model.overloaded_hosts(unmarked, start) > 0 { continue }
    fleet = with_marks(unmarked, u64(seed))
    fewest = quickest_drain(fleet, start) else continue
    before = model.drained_hosts(fleet, start)
    possible += 1
    if plan_for(fleet, start, 99).drained != before { found += 1 }
    if plan_for(fleet, start, fewest).drained != before { quickest += 1 }
  }

  // The search is a heuristic. These are its measured scores, which mustn't get worse.
  expect possible == 692
  expect found >= 668
  expect quickest >= 668
}
