import ./audit { plan_for }
import ./fleet { Host }
import ./model
import ./plan { Move }
import ./racks { Rack, Site }
import ./samples { hosts_of, move, pinned, using }
import ./search { propose }

test "machines that peak at different hours are put on one host, by one move each" {
  fleet = Fleet {
    machines: [using([8, 1, 1]), using([1, 8, 1]), using([1, 1, 8])],
    hosts: hosts_of([10, 10, 10]),
  }

  expect propose(fleet, [0, 1, 2], 9).is_empty()
  expect propose(fleet, [0, 1, 2], 9, :consolidate) == [move(0, 0, 2), move(1, 1, 2)]
}

test "no move is spent on a host that can't be wholly emptied" {
  machines = [using([1]), using([1]), pinned([1]), using([1])]
  var fleet = Fleet { machines, hosts: hosts_of([10, 10, 10]) }
  expect propose(fleet, [0, 0, 1, 1], 2, :consolidate).size == 2
  expect propose(fleet, [0, 0, 1, 1], 1, :consolidate).is_empty()
  fleet.apart = [[1, 2]]
  expect propose(fleet, [0, 0, 1, 1], 9, :consolidate).is_empty()
}

test "a host that stays in use may give up a machine, so that another host can be emptied" {
  machines = [using([7]), pinned([3]), using([4]), pinned([6])]
  fleet = Fleet { machines, hosts: hosts_of([10, 10, 10, 10]) }
  expect propose(fleet, [0, 1, 1, 2], 9, :consolidate) == [move(2, 1, 2), move(0, 0, 1)]
}

test "consolidation sends nothing to a draining host, even one that has to stay in use" {
  fleet = Fleet { machines: [pinned([1]), using([1])], hosts: hosts_of([10, 10], draining: [0]) }
  expect propose(fleet, [0, 1], 9, :consolidate).is_empty()
}

test "hosts that can't be emptied don't keep the others from being emptied" {
  // Each of the first 50 hosts is filled by one machine, which no other host could hold.
  fleet = Fleet {
    machines: List.filled(50, using([99])) + List.filled(4, using([1])),
    hosts: hosts_of(List.filled(50, u32(99)) + [10, 10]),
  }

  start = List.filled_by(50, host => host) + [50, 50, 51, 51]
  expect propose(fleet, start, 9, :consolidate) == [move(50, 50, 51), move(51, 50, 51)]
}

// Consolidates a fleet that has no overload, and returns how many hosts that emptied.
fn expect_sound_consolidation(fleet: Fleet, start: [Int], budget: Int) -> Int {
  moves = propose(fleet, start, budget, :consolidate)
  end = model.carried_out(fleet, start, moves)
  for step in moves {
    expect start.has(step.to)

    // A host that stays in use only gives up a machine to make room for another.
    expect not end.has(step.from) or moves.any(other => other.to == step.from)
  }

  emptied = Set.of(start).size - Set.of(end).size
  expect moves.size <= budget and moves.is_empty() == (emptied == 0)

  // A host's last machine isn't left there if another host that's in use could take it.
  for machine, from in end {
    if moves.size == budget or end.count(host => host == from) > 1 { continue }
    expect Set.of(end).all(to => model.moved(fleet, end, Move { machine, from, to }) is none)
  }

  emptied
}

test "consolidation empties whole hosts, and never starts using an empty one" {
  set_time_limit(120s)
  var emptied = 0
  for seed in 0..80 {
    (fleet, start) = model.calm_fleet(u64(seed), 20 + seed % 40)
    emptied += expect_sound_consolidation(fleet, start, if seed % 2 == 0 { 999 } else { seed % 13 })
  }

  // This is the measured score, which mustn't get worse.
  expect emptied >= 251
}

test "the consolidation of any calm fleet is sound" (seed: u64, fill: u8, budget: u8) {
  set_time_limit(120s)
  (fleet, start) = model.calm_fleet(seed, 10 + fill % 50)
  _ = expect_sound_consolidation(fleet, start, budget)
}

test "consolidation leaves no host that another could take over, however many can't be emptied" (
  seed: u64,
  dedicated: u8,
) {
  set_time_limit(120s)
  (roomy, placement) = model.random_fleet(seed, 10, 6)
  var fleet = roomy, start = placement

  // Each of these hosts is filled by one machine, which no other host could hold.
  for _ in 0..dedicated % 120 {
    start.push(fleet.hosts.size)
    fleet.hosts.push(Host { cpu: 99, memory: 0 })
    fleet.machines.push(using(List.filled(fleet.hours(), u32(99))))
  }

  end = model.carried_out(fleet, start, propose(fleet, start, Int.max_value(), :consolidate))
  expect model.mergeable_hosts(fleet, end) is none
}

fn one_large_host() -> Site {
  Site.of([
    Rack { hosts: 1, capacity: 100, machines: [1] },
    Rack { hosts: 10, capacity: 10, machines: [4, 5] },
  ])
}

test "a lightly used large host is filled, if that frees more hosts" {
  var site = one_large_host()
  expect site.rebalance(each(20, 1_000_000), :consolidate).moves.size == 20
  expect site.placement == List.filled(21, 0)
}

test "a lightly used large host is emptied, if the budget is too small for filling to free more" {
  var site = one_large_host()
  expect site.rebalance(each(1..=3), :consolidate).moves == [move(0, 0, 1)]
}

// A host of 100 with these machines, and two hosts of 10 with machines of 4 and 5.
fn large_host_and_two_small(on_large: [Int]) -> Site {
  Site.of([
    Rack { hosts: 1, capacity: 100, machines: on_large },
    Rack { hosts: 2, capacity: 10, machines: [4, 5] },
  ])
}

fn expect_consolidation(site: Site, budget: Int, moves: [Move], drained: [Int] = []) {
  plan = plan_for(site.fleet, site.placement, budget, :consolidate)
  expect plan.moves == moves and plan.drained == drained and plan.overloads.is_empty()
}

const filling_moves = [move(2, 1, 0), move(1, 1, 0), move(4, 2, 0), move(3, 2, 0)]

test "an empty large host isn't filled" {
  expect_consolidation(large_host_and_two_small([]), 9, [])
}

test "one idle machine is enough to have a large host filled, if the budget then frees more" {
  site = large_host_and_two_small([0])
  expect_consolidation(site, each(4, 9), filling_moves)
  expect_consolidation(site, 3, [move(0, 0, 1)])
}

test "a host that's large in memory alone is filled" {
  var site = large_host_and_two_small([0])
  for edit machine in site.fleet.machines { swap(edit machine.cpu, edit machine.memory) }
  for edit host in site.fleet.hosts { swap(edit host.cpu, edit host.memory) }
  expect_consolidation(site, 9, filling_moves)
}

test "a large host that's draining isn't filled" {
  var site = large_host_and_two_small([0])
  site.fleet.hosts[0].is_draining = true
  expect_consolidation(site, 9, [move(0, 0, 1)], drained: [0])
}

test "filling a large host keeps rivals apart, and empties only whole hosts" {
  var site = large_host_and_two_small([0])
  site.fleet.machines[0].is_pinned = true
  site.fleet.apart = [[0, 1]]
  expect_consolidation(site, 9, [move(4, 2, 0), move(3, 2, 0)])
}

type Few = Int where 1 <= it <= 5
type Several = Int where 2 <= it <= 10
type Slack = Int where 0 <= it <= 4

// Large hosts that hold a few machines of 1, and have just the room for all the small hosts' too.
type Upgrade {
  large_hosts: Few,
  machines_per_large: Few,
  smalls_per_large: Several,
  machines_per_small: Few,
  // The room that's free on a small host.
  slack: Slack,
}

test "a budget frees as many hosts as moving everything to the large ones would" (
  upgrade: Upgrade,
  budget: u8,
  seed: u64,
) {
  set_time_limit(120s)
  small_hosts = upgrade.large_hosts * upgrade.smalls_per_large
  machines = List.filled(upgrade.machines_per_small, 4)
  var site = Site.of([
    Rack {
      hosts: upgrade.large_hosts,
      capacity: upgrade.machines_per_large + upgrade.smalls_per_large * machines.sum(),
      machines: List.filled(upgrade.machines_per_large, 1),
    },
    Rack { hosts: small_hosts, capacity: machines.sum() + upgrade.slack, machines },
  ]).renumbered(seed)

  _ = site.rebalance(budget, :consolidate)
  freed = site.fleet.hosts.size - Set.of(site.placement).size
  expect freed >= min(budget / machines.size, small_hosts)
}
