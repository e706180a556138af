import random
import ./fleet { Fleet, Host, Machine }
import ./model
import ./plan { Goal }
import ./samples { hosts_of, move, pinned, using }
import ./search { propose }

test "a day machine joins a night machine" {
  machines = [pinned([7, 1]), using([7, 1]), using([2, 1]), using([1, 7])]
  expect propose(Fleet { machines, hosts: hosts_of([10, 10, 10]) }, [0, 0, 1, 2], 9)
    == [move(1, 0, 2)]
}

test "the machine that moves is the one that uses the scarce resource" {
  machines = [using([8]), Machine { cpu: [1], memory: [60] }, Machine { cpu: [1], memory: [50] }]
  expect propose(Fleet { machines, hosts: hosts_of([10, 10]) }, [0, 0, 0], 9) == [move(2, 0, 1)]
}

test "two small machines go if the large one fits nowhere" {
  fleet = Fleet { machines: [using([9]), using([2]), using([3])], hosts: hosts_of([10, 2, 3]) }
  expect propose(fleet, [0, 0, 0], 9) == [move(2, 0, 2), move(1, 0, 1)]
}

test "a small budget goes first to the hosts that it can clear, and then to the worst" {
  machines = [pinned([9]), using([8]), using([7]), pinned([9]), using([2]), pinned([9]), using([3])]
  fleet = Fleet { machines, hosts: hosts_of([10, 10, 10, 99]) }
  budget = each(0..6)
  all = [move(6, 2, 3), move(4, 1, 3), move(1, 0, 3), move(2, 0, 3)]
  expect propose(fleet, [0, 0, 0, 1, 1, 2, 2], budget) == all.first_items(budget)
}

test "an overload that can't be ended is lessened, by the machines that add to it" {
  fleet = Fleet {
    machines: [pinned([12, 0]), using([0, 5]), using([3, 0])],
    hosts: hosts_of([10, 10]),
  }

  expect propose(fleet, [0, 0, 0], 9) == [move(2, 0, 1)]
}

test "of overloads that can't be ended, the worst is lessened first" {
  machines = [pinned([11]), using([2]), pinned([19]), using([2])]
  fleet = Fleet { machines, hosts: hosts_of([10, 10, 10]) }
  expect propose(fleet, [0, 0, 1, 1], 1) == [move(3, 1, 2)]
}

test "room is made in order to lessen an overload that can't be ended" {
  fleet = Fleet { machines: [pinned([11]), using([7]), using([4])], hosts: hosts_of([10, 10, 4]) }
  expect propose(fleet, [0, 0, 1], 9) == [move(2, 1, 2), move(1, 0, 1)]
}

test "a host that has been cleared takes a machine in its valley" {
  machines = [pinned([6, 0]), using([6, 0]), pinned([0, 6]), using([0, 8])]
  fleet = Fleet { machines, hosts: hosts_of([10, 10, 6]) }
  expect propose(fleet, [0, 0, 1, 1], 9) == [move(1, 0, 2), move(3, 1, 0)]
}

test "a machine is moved out of another's way first, if the budget allows both moves" {
  fleet = Fleet { machines: [pinned([7]), using([7]), using([4])], hosts: hosts_of([10, 10, 4]) }
  expect propose(fleet, [0, 0, 1], 2) == [move(2, 1, 2), move(1, 0, 1)]
  expect propose(fleet, [0, 0, 1], 1).is_empty()
}

test "several machines make way for a large one" {
  machines = [pinned([7]), using([9]), using([3]), using([4])]
  fleet = Fleet { machines, hosts: hosts_of([10, 10, 3, 4]) }
  expect propose(fleet, [0, 0, 1, 1], 9) == [move(3, 1, 3), move(2, 1, 2), move(1, 0, 1)]
}

test "a rival makes way, unless it's pinned" {
  var fleet = Fleet {
    machines: [pinned([7]), using([7]), using([1])],
    hosts: hosts_of([10, 10, 1]),
    apart: [[1, 2]],
  }

  expect propose(fleet, [0, 0, 1], 9) == [move(2, 1, 2), move(1, 0, 1)]
  fleet.machines[2].is_pinned = true
  expect propose(fleet, [0, 0, 1], 9).is_empty()
}

test "two machines swap by way of a third host, whose room is then used again" {
  // Only host 2 can hold machine 0 while machine 1 takes its place, or hold machine 2 at all.
  movable = [using([6, 1]), using([0, 9]), using([8, 8])]
  machines = movable.list() + [pinned([7, 0]), pinned([4, 1]), pinned([3, 0])]
  fleet = Fleet { machines, hosts: hosts_of([10, 10, 8, 10]), apart: [[0, 5], [1, 5]] }
  swap = [move(0, 0, 2), move(1, 1, 0), move(0, 2, 1)]
  expect propose(fleet, [0, 1, 3, 0, 1, 3], 9) == swap.list() + [move(2, 3, 2)]
}

test "two full hosts can't swap, as neither could take the first machine" {
  machines = [pinned([6, 0]), using([6, 0]), pinned([0, 6]), using([0, 6])]
  expect propose(Fleet { machines, hosts: hosts_of([10, 10]) }, [0, 0, 1, 1], 9).is_empty()
}

test "relief passes over a draining host, as a destination and as a place to make room" {
  // Each of the last 12 hosts has room for machine 1, and would be nearer than host 1.
  fleet = Fleet {
    machines: [pinned([7]), using([7]), using([4])],
    hosts: hosts_of([10, 10, 4] + List.filled(12, u32(10)), List.filled_by(12, at => 3 + at)),
  }

  expect propose(fleet, [0, 0, 1], 9) == [move(2, 1, 2), move(1, 0, 1)]
}

test "a swap doesn't park a machine on a draining host" {
  machines = [using([6, 1]), using([0, 9]), pinned([7, 0]), pinned([4, 1])]
  fleet = Fleet { machines, hosts: hosts_of([10, 10, 8], draining: [2]) }
  expect propose(fleet, [0, 1, 0, 1], 9).is_empty()
}

test "a budget of one move clears a host, if any one move would" {
  goal = each(Goal.all)
  var cleared = 0
  for seed in 0..600 {
    (fleet, start) = model.random_fleet(u64(seed), 6 + seed % 20, 3 + seed % 7)
    before = model.overloaded_hosts(fleet, start)
    if model.neighbors(fleet, start).any(next => model.overloaded_hosts(fleet, next) < before) {
      end = model.carried_out(fleet, start, propose(fleet, start, 1, goal))
      expect model.overloaded_hosts(fleet, end) == before - 1
      cleared += 1
    }
  }

  expect cleared > 300
}

type OneToFive = Int where 1 <= it <= 5

test "hosts are cleared in order of the moves they take, and then the worst first" (
  crowds: [(OneToFive, OneToFive); 6],
  budget: u8,
) {
  // Each host is filled by a pinned machine, and has a crowd of equal ones that all have to leave.
  var fleet = Fleet { machines: [], hosts: hosts_of([9, 9, 9, 9, 9, 9, 999]) }, start = List<Int>()
  var expected = List<Int>()
  for host, (count, size) in crowds {
    fleet.machines.push(pinned([9]))
    fleet.machines.grow_by(count, using([u32(size)]))
    start.grow_by(1 + count, host)
    expected.grow_by(count, host)
  }

  expected.sort_by(host => (Int(crowds[host].0), -crowds[host].1))
  limit = budget % (expected.size + 1)
  sources = propose(fleet, start, limit).map(step => step.from)
  expect sources.size == limit

  // Moves that are too few to clear the next host may go to any other.
  whole = expected[..limit].filter(host => expected.get(limit) != host)
  expect sources[..whole.size] == whole
}

test "hosts whose pinned machines keep a machine out don't hide one where room can be made" {
  // Machine 1 seems nearer to fitting on each of the last 12 hosts than on host 1, but a pinned
  // machine there is either too large or its rival.
  is_rival = each(false, true)
  var fleet = Fleet { machines: [pinned([7]), using([7]), using([5])], hosts: hosts_of([10, 10]) }
  var start: List<Int> = [0, 0, 1]
  for host in 2..14 {
    if is_rival { fleet.apart.push([1, start.size]) }
    fleet.machines.push(pinned([if is_rival { 1 } else { 4 }]))
    fleet.hosts.push(fleet.hosts[0])
    start.push(host)
  }

  expect propose(fleet, start, 9) == [move(2, 1, 2), move(1, 0, 1)]
}

// Adds a host with a pinned machine that keeps all others out, by its load or else as their rival.
fn add_blocked_host(edit fleet: Fleet, edit placement: List<Int>, edit rng: random.Rng) {
  (host, blocker) = (fleet.hosts.size, fleet.machines.size)
  fleet.hosts.push(Host { cpu: 20, memory: 20 })
  fleet.machines.push(Machine {
    cpu: List.filled_by(fleet.hours(), _ => u32(12 + rng.below(9))),
    memory: List.filled_by(fleet.hours(), _ => u32(16 + rng.below(5))),
    is_pinned: true,
  })

  placement.push(host)
  for machine, from in placement {
    if model.moved(fleet, placement, move(machine, from, host)) is not none {
      fleet.apart.push([machine, blocker])
    }
  }
}

test "no host stays overloaded that two moves would clear, however many hosts are blocked" {
  set_time_limit(120s)
  for seed in 0..400 {
    (small, placement) = model.random_fleet(u64(seed), 8, 4)
    var fleet = copy small, start = placement, rng = random.new(u64(seed + 1))
    for _ in 0..seed % 50 { add_blocked_host(edit fleet, edit start, edit rng) }

    // The blocked hosts take no part, so only the small fleet has to be searched.
    end = model.carried_out(fleet, start, propose(fleet, start, Int.max_value()))[..8].list()
    overloaded = model.overloaded_hosts(small, end)
    for next in model.neighbors(small, end) {
      for last in model.neighbors(small, next) {
        expect model.overloaded_hosts(small, last) == overloaded
      }
    }
  }
}

test "one move clears a host, though a crowd of its other machines can't leave" {
  // Any one machine's leaving would clear host 0, but only the largest may go to host 1. Host 2 is
  // worse off, and can't be cleared.
  var fleet = Fleet {
    machines: [using([20]), pinned([1]), pinned([50]), using([5])],
    hosts: hosts_of([10_015, 100, 10]),
  }

  fleet.machines.grow_by(1_000, using([10]))
  fleet.apart = List.filled_by(1_000, at => [1, 4 + at].list())
  expect propose(fleet, [0, 1, 2, 2].list() + List.filled(1_000, 0), 1) == [move(0, 0, 1)]
}

// Enlarges each overloaded host, and fills the new room with machines that a rival on every host
// holds in place. Each uses just the most that its host lacks, so it looks like the best one to
// move.
fn add_stuck_crowds(edit fleet: Fleet, edit placement: List<Int>, size: Size) {
  overloads = model.overloads_of(fleet, placement)
  idle = using(List.filled(fleet.hours(), u32(0)))
  first = fleet.machines.size
  for host in 0..fleet.hosts.size {
    var added = Host { cpu: 0, memory: 0 }
    for each in overloads.filter(each => each.host == host) {
      edit amount = if each.resource is :cpu { added.cpu } else { added.memory }
      amount = max(amount, u32(each.load - each.capacity))
    }

    member = Machine {
      cpu: List.filled(fleet.hours(), added.cpu),
      memory: List.filled(fleet.hours(), added.memory),
    }

    count = if member == idle { 0 } else { size }
    fleet.hosts[host].cpu += u32(count) * added.cpu
    fleet.hosts[host].memory += u32(count) * added.memory
    fleet.machines.push(Machine { ..idle, is_pinned: true })
    fleet.machines.grow_by(count, member)
    placement.grow_by(1 + count, host)
  }

  fleet.apart.push(List.filled_by(fleet.machines.size - first, at => first + at))
}

test "a budget of one move clears a host if any one move would, however many machines are stuck" {
  set_time_limit(120s)
  var cleared = 0
  for seed in 0..40 {
    (small, placement) = model.random_fleet(u64(seed), 12, 5)
    before = model.overloaded_hosts(small, placement)
    if model.neighbors(small, placement)
        .all(next => model.overloaded_hosts(small, next) == before) {
      continue
    }

    var fleet = copy small, start = copy placement
    add_stuck_crowds(edit fleet, edit start, 20 * seed)
    end = model.carried_out(fleet, start, propose(fleet, start, 1))
    expect model.overloaded_hosts(fleet, end) == before - 1
    cleared += 1
  }

  expect cleared > 20
}
