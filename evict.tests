import ./racks { Rack, Site }

test "a drain goes on after it has filled a dozen hosts" {
  set_time_limit(120s)
  var site = Site.of([
    Rack { hosts: 14, capacity: 64, machines: List.filled(4, 16), is_draining: true },
    Rack { hosts: 14, capacity: 64, machines: List.filled(16, 4) },
    Rack { hosts: 112, capacity: 8 },
  ])

  plan = site.rebalance()
  expect plan.drained.size == 14 and plan.moves.size == 280
}

type UpTo40 = Int where 0 <= it <= 40

// Machines of 12 that have to leave their hosts, and just enough hosts that could take them.
type Exodus {
  hosts: UpTo40,
  // Otherwise the hosts are overloaded.
  is_draining: Bool,
  has_pairs: Bool,
  // Otherwise two machines have to make way for each.
  displaces_three: Bool,
  // The machines that make way have to displace two others each.
  is_deep: Bool,
  numbering: u64?,
}

// The `filled` hosts look just as likely as the others, but none of their machines can make way.
fn expect_all_leave(exodus: Exodus, filled: Int) {
  (hosts, is_draining) = (exodus.hosts, exodus.is_draining)
  leaving = List.filled(if exodus.has_pairs { 2 } else { 1 }, 12)
  (capacity, small) = (leaving.sum(), if exodus.displaces_three { 4 } else { 6 })
  displaced = hosts * capacity / small
  halves = List.filled(if exodus.is_deep { 2 } else { 0 }, small / 2)
  var site = Site.of([
    Rack {
      hosts,
      capacity: if is_draining { capacity } else { 0 },
      machines: leaving,
      is_draining,
    },
    Rack { hosts: filled, capacity, machines: leaving },
    Rack { hosts, capacity, machines: List.filled(capacity / small, small) },
    Rack { hosts: displaced, capacity: small, machines: halves },
    Rack { hosts: displaced * halves.size, capacity: small / 2 },
  ])

  if exodus.numbering is some(seed) { site = site.renumbered(seed) }
  plan = site.rebalance()
  expect plan.overloads.is_empty() and plan.drained.size == if is_draining { hosts } else { 0 }
  expect plan.moves.size == hosts * leaving.size + displaced * (1 + halves.size)
}

test "the hosts that a plan fills never hide those where room can be made" (exodus: Exodus) {
  set_time_limit(120s)
  expect_all_leave(exodus, filled: 0)
}

test "hosts that were full already never hide those where room can be made one deep" (
  exodus: Exodus,
  filled: u8,
) {
  set_time_limit(120s)
  expect_all_leave(Exodus { ..exodus, is_deep: false }, filled)
}

test "hosts to which a plan has sent a rival never hide those where room can be made" (
  hosts: UpTo40,
  seed: u64,
) {
  set_time_limit(120s)
  var site = Site.of([
    Rack { hosts, capacity: 2, machines: [2], is_draining: true },
    Rack { hosts, capacity: 4, machines: [1, 1, 1, 1] },
    Rack { hosts: 2 * hosts, capacity: 1 },
  ])

  site.fleet.apart = [List.filled_by(hosts, machine => machine)]
  site = site.renumbered(seed)
  plan = site.rebalance()
  expect plan.drained.size == hosts and plan.moves.size == 3 * hosts
}
