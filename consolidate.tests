import ./audit { plan_for }
import ./plan { Move }
import ./racks { Rack, Site }
import ./samples { move }

fn one_large_host() -> Site {
  Site.of([
    Rack { hosts: 1, capacity: 100, machines: [1] },
    Rack { hosts: 10, capacity: 10, machines: [4, 5] },
  ])
}

test "a lightly used large host is filled, if that frees more hosts" {
  var site = one_large_host()
  expect site.rebalance(each(20, 1_000_000), :consolidate).moves.size == 20
  expect site.placement == List.filled(21, 0)
}

test "it's emptied, if the budget is too small for filling it to free more" {
  var site = one_large_host()
  expect site.rebalance(each(1..=3), :consolidate).moves == [move(0, 0, 1)]
}

// A host of 100 with these machines, and two hosts of 10 with machines of 4 and 5.
fn large_host_and_two_small(on_large: [Int]) -> Site {
  Site.of([
    Rack { hosts: 1, capacity: 100, machines: on_large },
    Rack { hosts: 2, capacity: 10, machines: [4, 5] },
  ])
}

fn expect_consolidation(site: Site, budget: Int, moves: [Move], drained: [Int] = []) {
  plan = plan_for(site.fleet, site.placement, budget, :consolidate)
  expect plan.moves == moves and plan.drained == drained and plan.overloads.is_empty()
}

const filling_moves = [move(2, 1, 0), move(1, 1, 0), move(4, 2, 0), move(3, 2, 0)]

test "an empty large host isn't filled" {
  expect_consolidation(large_host_and_two_small([]), 9, [])
}

test "one idle machine is enough to have a large host filled, if the budget then frees more" {
  site = large_host_and_two_small([0])
  expect_consolidation(site, each(4, 9), filling_moves)
  expect_consolidation(site, 3, [move(0, 0, 1)])
}

test "a host that's large in memory alone is filled" {
  var site = large_host_and_two_small([0])
  for edit machine in site.fleet.machines { swap(edit machine.cpu, edit machine.memory) }
  for edit host in site.fleet.hosts { swap(edit host.cpu, edit host.memory) }
  expect_consolidation(site, 9, filling_moves)
}

test "a large host that's draining isn't filled" {
  var site = large_host_and_two_small([0])
  site.fleet.hosts[0].is_draining = true
  expect_consolidation(site, 9, [move(0, 0, 1)], drained: [0])
}

test "filling a large host keeps rivals apart, and empties only whole hosts" {
  var site = large_host_and_two_small([0])
  site.fleet.machines[0].is_pinned = true
  site.fleet.apart = [[0, 1]]
  expect_consolidation(site, 9, [move(4, 2, 0), move(3, 2, 0)])
}

type Few = Int where 1 <= it <= 5
type Several = Int where 2 <= it <= 10
type Slack = Int where 0 <= it <= 4

// Large hosts that hold a few machines of 1, and have just the room for all the small hosts' too.
type Upgrade {
  large_hosts: Few,
  machines_per_large: Few,
  smalls_per_large: Several,
  machines_per_small: Few,
  // The room that's free on a small host.
  slack: Slack,
}

test "a budget frees as many hosts as moving everything to the large ones would" (
  upgrade: Upgrade,
  budget: u8,
  seed: u64,
) {
  set_time_limit(120s)
  small_hosts = upgrade.large_hosts * upgrade.smalls_per_large
  machines = List.filled(upgrade.machines_per_small, 4)
  var site = Site.of([
    Rack {
      hosts: upgrade.large_hosts,
      capacity: upgrade.machines_per_large + upgrade.smalls_per_large * machines.sum(),
      machines: List.filled(upgrade.machines_per_large, 1),
    },
    Rack { hosts: small_hosts, capacity: machines.sum() + upgrade.slack, machines },
  ]).renumbered(seed)

  _ = site.rebalance(budget, :consolidate)
  freed = site.fleet.hosts.size - Set.of(site.placement).size
  expect freed >= min(budget / machines.size, small_hosts)
}
