import ./racks { Rack, Site }

test "a drain goes on after it has filled a dozen hosts" {
  set_time_limit(120s)
  var site = Site.of([
    Rack { hosts: 14, capacity: 64, machines: List.filled(4, 16), is_draining: true },
    Rack { hosts: 14, capacity: 64, machines: List.filled(16, 4) },
    Rack { hosts: 112, capacity: 8 },
  ])

  plan = site.rebalance()
  expect plan.drained.size == 14 and plan.moves.size == 280
}
