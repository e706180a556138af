import ./racks { Rack, Site }
import ./samples { move }

fn one_large_host() -> Site {
  Site.of([
    Rack { hosts: 1, capacity: 100, machines: [1] },
    Rack { hosts: 10, capacity: 10, machines: [4, 5] },
  ])
}

test "a lightly used large host is filled, if that frees more hosts" {
  var site = one_large_host()
  expect site.rebalance(each(20, 1_000_000), :consolidate).moves.size == 20
  expect site.placement == List.filled(21, 0)
}

test "it's emptied, if the budget is too small for filling it to free more" {
  var site = one_large_host()
  expect site.rebalance(each(1..=3), :consolidate).moves == [move(0, 0, 1)]
}
