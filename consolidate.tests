import ./racks { Rack, Site }
import ./samples { move }

fn one_large_host() -> Site {
  Site.of([
    Rack { hosts: 1, capacity: 100, machines: [1] },
    Rack { hosts: 10, capacity: 10, machines: [4, 5] },
  ])
}

test "a lightly used large host is filled, if that frees more hosts" {
  var site = one_large_host()
  expect site.rebalance(each(20, 1_000_000), :consolidate).moves.size == 20
  expect site.placement == List.filled(21, 0)
}

test "it's emptied, if the budget is too small for filling it to free more" {
  var site = one_large_host()
  expect site.rebalance(each(1..=3), :consolidate).moves == [move(0, 0, 1)]
}

type Few = Int where 1 <= it <= 5
type Several = Int where 2 <= it <= 10
type Slack = Int where 0 <= it <= 4

// Large hosts that hold a few machines of 1, and have just the room for all the small hosts' too.
type Upgrade {
  large_hosts: Few,
  machines_per_large: Few,
  smalls_per_large: Several,
  machines_per_small: Few,
  // The room that's free on a small host.
  slack: Slack,
}

test "a budget frees as many hosts as moving everything to the large ones would" (
  upgrade: Upgrade,
  budget: u8,
  seed: u64,
) {
  set_time_limit(120s)
  small_hosts = upgrade.large_hosts * upgrade.smalls_per_large
  machines = List.filled(upgrade.machines_per_small, 4)
  var site = Site.of([
    Rack {
      hosts: upgrade.large_hosts,
      capacity: upgrade.machines_per_large + upgrade.smalls_per_large * machines.sum(),
      machines: List.filled(upgrade.machines_per_large, 1),
    },
    Rack { hosts: small_hosts, capacity: machines.sum() + upgrade.slack, machines },
  ]).renumbered(seed)

  _ = site.rebalance(budget, :consolidate)
  freed = site.fleet.hosts.size - Set.of(site.placement).size
  expect freed >= min(budget / machines.size, small_hosts)
}
