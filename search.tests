import ./audit { plan_for }
import ./fleet { Host, Machine }
import ./model
import ./plan { Limits }
import ./racks { Rack, Site }
import ./samples { hosts_of, move, pinned, using }

test "a fleet with no overload is left alone" {
  fleet = Fleet { machines: [using([9, 1]), using([1, 9])], hosts: hosts_of([10, 10]) }
  expect propose(fleet, [0, 0], 9).is_empty()
  expect propose(Fleet { machines: [], hosts: hosts_of([1]) }, [], 9).is_empty()
}

test "a day machine joins a night machine" {
  machines = [pinned([7, 1]), using([7, 1]), using([2, 1]), using([1, 7])]
  expect propose(Fleet { machines, hosts: hosts_of([10, 10, 10]) }, [0, 0, 1, 2], 9)
    == [move(1, 0, 2)]
}

test "the machine that moves is the one that uses the scarce resource" {
  machines = [using([8]), Machine { cpu: [1], memory: [60] }, Machine { cpu: [1], memory: [50] }]
  expect propose(Fleet { machines, hosts: hosts_of([10, 10]) }, [0, 0, 0], 9) == [move(2, 0, 1)]
}

test "two small machines go if the large one fits nowhere" {
  fleet = Fleet { machines: [using([9]), using([2]), using([3])], hosts: hosts_of([10, 2, 3]) }
  expect propose(fleet, [0, 0, 0], 9) == [move(2, 0, 2), move(1, 0, 1)]
}

test "a small budget goes first to the hosts that it can clear, and then to the worst" {
  machines = [pinned([9]), using([8]), using([7]), pinned([9]), using([2]), pinned([9]), using([3])]
  fleet = Fleet { machines, hosts: hosts_of([10, 10, 10, 99]) }
  budget = each(0..6)
  all = [move(6, 2, 3), move(4, 1, 3), move(1, 0, 3), move(2, 0, 3)]
  expect propose(fleet, [0, 0, 0, 1, 1, 2, 2], budget) == all.first_items(budget)
}

test "an overload that can't be ended is lessened, by the machines that add to it" {
  fleet = Fleet {
    machines: [pinned([12, 0]), using([0, 5]), using([3, 0])],
    hosts: hosts_of([10, 10]),
  }

  expect propose(fleet, [0, 0, 0], 9) == [move(2, 0, 1)]
}

test "of overloads that can't be ended, the worst is lessened first" {
  machines = [pinned([11]), using([2]), pinned([19]), using([2])]
  fleet = Fleet { machines, hosts: hosts_of([10, 10, 10]) }
  expect propose(fleet, [0, 0, 1, 1], 1) == [move(3, 1, 2)]
}

test "room is made in order to lessen an overload that can't be ended" {
  fleet = Fleet { machines: [pinned([11]), using([7]), using([4])], hosts: hosts_of([10, 10, 4]) }
  expect propose(fleet, [0, 0, 1], 9) == [move(2, 1, 2), move(1, 0, 1)]
}

test "a host that has been cleared takes a machine in its valley" {
  machines = [pinned([6, 0]), using([6, 0]), pinned([0, 6]), using([0, 8])]
  fleet = Fleet { machines, hosts: hosts_of([10, 10, 6]) }
  expect propose(fleet, [0, 0, 1, 1], 9) == [move(1, 0, 2), move(3, 1, 0)]
}

test "a machine is moved out of another's way first, if the budget allows both moves" {
  fleet = Fleet { machines: [pinned([7]), using([7]), using([4])], hosts: hosts_of([10, 10, 4]) }
  expect propose(fleet, [0, 0, 1], 2) == [move(2, 1, 2), move(1, 0, 1)]
  expect propose(fleet, [0, 0, 1], 1).is_empty()
}

test "several machines make way for a large one" {
  machines = [pinned([7]), using([9]), using([3]), using([4])]
  fleet = Fleet { machines, hosts: hosts_of([10, 10, 3, 4]) }
  expect propose(fleet, [0, 0, 1, 1], 9) == [move(3, 1, 3), move(2, 1, 2), move(1, 0, 1)]
}

test "a rival makes way, unless it's pinned" {
  var fleet = Fleet {
    machines: [pinned([7]), using([7]), using([1])],
    hosts: hosts_of([10, 10, 1]),
    apart: [[1, 2]],
  }

  expect propose(fleet, [0, 0, 1], 9) == [move(2, 1, 2), move(1, 0, 1)]
  fleet.machines[2].is_pinned = true
  expect propose(fleet, [0, 0, 1], 9).is_empty()
}

test "two machines swap by way of a third host, whose room is then used again" {
  // Only host 2 can hold machine 0 while machine 1 takes its place, or hold machine 2 at all.
  movable = [using([6, 1]), using([0, 9]), using([8, 8])]
  machines = movable.list() + [pinned([7, 0]), pinned([4, 1]), pinned([3, 0])]
  fleet = Fleet { machines, hosts: hosts_of([10, 10, 8, 10]), apart: [[0, 5], [1, 5]] }
  swap = [move(0, 0, 2), move(1, 1, 0), move(0, 2, 1)]
  expect propose(fleet, [0, 1, 3, 0, 1, 3], 9) == swap.list() + [move(2, 3, 2)]
}

test "two full hosts can't swap, as neither could take the first machine" {
  machines = [pinned([6, 0]), using([6, 0]), pinned([0, 6]), using([0, 6])]
  expect propose(Fleet { machines, hosts: hosts_of([10, 10]) }, [0, 0, 1, 1], 9).is_empty()
}

test "machines that peak at different hours are gathered on one host, by one move each" {
  fleet = Fleet {
    machines: [using([8, 1, 1]), using([1, 8, 1]), using([1, 1, 8])],
    hosts: hosts_of([10, 10, 10]),
  }

  expect propose(fleet, [0, 1, 2], 9).is_empty()
  expect propose(fleet, [0, 1, 2], 9, :consolidate) == [move(0, 0, 2), move(1, 1, 2)]
}

test "no move is spent on a host that can't be wholly emptied" {
  machines = [using([1]), using([1]), pinned([1]), using([1])]
  var fleet = Fleet { machines, hosts: hosts_of([10, 10, 10]) }
  expect propose(fleet, [0, 0, 1, 1], 2, :consolidate).size == 2
  expect propose(fleet, [0, 0, 1, 1], 1, :consolidate).is_empty()
  fleet.apart = [[1, 2]]
  expect propose(fleet, [0, 0, 1, 1], 9, :consolidate).is_empty()
}

test "a host that stays in use may give up a machine, so that another host can be emptied" {
  machines = [using([7]), pinned([3]), using([4]), pinned([6])]
  fleet = Fleet { machines, hosts: hosts_of([10, 10, 10, 10]) }
  expect propose(fleet, [0, 1, 1, 2], 9, :consolidate) == [move(2, 1, 2), move(0, 0, 1)]
}

test "overloads get the budget before consolidation does" {
  machines = [using([1]), pinned([6]), using([6]), pinned([2])]
  fleet = Fleet { machines, hosts: hosts_of([1, 10, 10]) }
  expect propose(fleet, [0, 1, 1, 2], 1, :consolidate) == [move(2, 1, 2)]
}

test "one plan spends its budget on relief, then on a drain, and then on consolidation" {
  var site = Site.of([
    Rack { hosts: 1, capacity: 100, machines: [1] },
    Rack { hosts: 1, capacity: 10, machines: [9, 4] },
    Rack { hosts: 1, capacity: 10, machines: [3], is_draining: true },
    Rack { hosts: 1, capacity: 10, machines: [4, 5] },
  ])

  for machine in [0, 1] { site.fleet.machines[machine].is_pinned = true }
  (a, b, c, d) = (move(2, 1, 0), move(3, 2, 0), move(5, 3, 0), move(4, 3, 0))
  (budget, made) = each((1, 1), (2, 2), (3, 2), (4, 4), (9, 4))
  plan = plan_for(site.fleet, site.placement, budget, :consolidate)
  expect plan.moves == [a, b, c, d].first_items(made) and plan.overloads.is_empty()
  expect if budget == 1 { plan.drained.is_empty() } else { plan.drained == [2] }

  in_waves = plan_for(site.fleet, site.placement, 9, :consolidate, Limits { per_host: 2 })
  expect in_waves.waves == [[a, b], [c, d]]
}

test "a first choice that leaves another host stuck is reconsidered" {
  // The less bulky machine 3 would clear host 1, but would leave it no room for machine 1.
  machines = [pinned([7]), using([6]), using([8]), using([4])]
  fleet = Fleet { machines, hosts: hosts_of([8, 10, 8]), apart: [[1, 2]] }
  var board = Board.new(fleet, [0, 0, 1, 1])
  relieve(edit board, 9)
  expect score(board, :relieve).overloaded_hosts == 1
  expect propose(fleet, [0, 0, 1, 1], 9) == [move(2, 1, 2), move(1, 0, 1)]
}

test "any fleet with no overload is left alone, even where its peaks only just fit" {
  for seed in 0..100 {
    (fleet, start) = model.calm_fleet(u64(seed), 20 + seed)
    expect propose(fleet, start, Int.max_value()).is_empty()
  }
}

// Consolidates a fleet that has no overload, and returns how many hosts that emptied.
fn expect_sound_consolidation(fleet: Fleet, start: [Int], budget: Int) -> Int {
  moves = propose(fleet, start, budget, :consolidate)
  end = model.carried_out(fleet, start, moves)
  for step in moves {
    expect start.has(step.to)

    // A host that stays in use only gives up a machine to make room for another.
    expect not end.has(step.from) or moves.any(other => other.to == step.from)
  }

  emptied = Set.of(start).size - Set.of(end).size
  expect moves.size <= budget and moves.is_empty() == (emptied == 0)

  // A host's last machine isn't left there if another host that's in use could take it.
  for machine, from in end {
    if moves.size == budget or end.count(host => host == from) > 1 { continue }
    expect Set.of(end).all(to => model.moved(fleet, end, Move { machine, from, to }) is none)
  }

  emptied
}

test "consolidation empties whole hosts, and never starts using an empty one" {
  set_time_limit(120s)
  var emptied = 0
  for seed in 0..80 {
    (fleet, start) = model.calm_fleet(u64(seed), 20 + seed % 40)
    emptied += expect_sound_consolidation(fleet, start, if seed % 2 == 0 { 999 } else { seed % 13 })
  }

  // This is the measured score, which mustn't get worse.
  expect emptied >= 251
}

test "the consolidation of any calm fleet is sound" (seed: u64, fill: u8, budget: u8) {
  set_time_limit(120s)
  (fleet, start) = model.calm_fleet(seed, 10 + fill % 50)
  _ = expect_sound_consolidation(fleet, start, budget)
}

test "a budget of one move clears a host, if any one move would" {
  goal = each(Goal.all)
  var cleared = 0
  for seed in 0..600 {
    (fleet, start) = model.random_fleet(u64(seed), 6 + seed % 20, 3 + seed % 7)
    before = model.overloaded_hosts(fleet, start)
    if model.neighbors(fleet, start).any(next => model.overloaded_hosts(fleet, next) < before) {
      end = model.carried_out(fleet, start, propose(fleet, start, 1, goal))
      expect model.overloaded_hosts(fleet, end) == before - 1
      cleared += 1
    }
  }

  expect cleared > 300
}

type OneToFive = Int where 1 <= it <= 5

test "hosts are cleared in order of the moves they take, and then the worst first" (
  crowds: [(OneToFive, OneToFive); 6],
  budget: u8,
) {
  // Each host is filled by a pinned machine, and has a crowd of equal ones that all have to leave.
  var fleet = Fleet { machines: [], hosts: hosts_of([9, 9, 9, 9, 9, 9, 999]) }, start = List<Int>()
  var expected = List<Int>()
  for host, (count, size) in crowds {
    fleet.machines.push(pinned([9]))
    fleet.machines.grow_by(count, using([u32(size)]))
    start.grow_by(1 + count, host)
    expected.grow_by(count, host)
  }

  expected.sort_by(host => (Int(crowds[host].0), -crowds[host].1))
  limit = budget % (expected.size + 1)
  sources = propose(fleet, start, limit).map(step => step.from)
  expect sources.size == limit

  // Moves that are too few to clear the next host may go to any other.
  whole = expected[..limit].filter(host => expected.get(limit) != host)
  expect sources[..whole.size] == whole
}

test "plans are ranked by overloaded hosts, total overload, hosts in use, and then moves" {
  ranked = [
    Score { overloaded_hosts: 1, excess: 0.5, hosts_in_use: 5, moves: 5 },
    Score { overloaded_hosts: 1, excess: 0.5, hosts_in_use: 5, moves: 6 },
    Score { overloaded_hosts: 1, excess: 0.5, hosts_in_use: 6, moves: 4 },
    Score { overloaded_hosts: 1, excess: 0.6, hosts_in_use: 4, moves: 3 },
    Score { overloaded_hosts: 2, excess: 0.4, hosts_in_use: 3, moves: 2 },
  ]

  (a, b) = (each(0..5), each(0..5))
  expect ranked[a].beats(ranked[b]) == (a < b)
}

test "drained hosts and then machines rank after the overloads, and before hosts in use and moves" {
  base = Score { overloaded_hosts: 1, excess: 0.5, hosts_in_use: 0, moves: 0 }
  ranked = [
    Score { ..base, undrained_hosts: 1, undrained_machines: 3, hosts_in_use: 9, moves: 9 },
    Score { ..base, undrained_hosts: 1, undrained_machines: 4 },
    Score { ..base, undrained_hosts: 2, undrained_machines: 2 },
    Score { ..base, excess: 0.6 },
  ]

  (a, b) = (each(0..4), each(0..4))
  expect ranked[a].beats(ranked[b]) == (a < b)
}

test "a score counts the draining hosts that are in use, and their machines" {
  fleet = Fleet { machines: List.filled(4, using([0])), hosts: hosts_of([1, 1, 1, 1], [0, 1, 2]) }
  found = score(Board.new(fleet, [0, 1, 0, 3]), :relieve)
  expect found.undrained_hosts == 2 and found.undrained_machines == 3
}

test "a score counts each resource as a share of the fleet's total" {
  machines = [Machine { cpu: [5, 7], memory: [0, 0] }, Machine { cpu: [0, 0], memory: [150, 0] }]
  fleet = Fleet { machines, hosts: hosts_of([4, 4, 4, 4]) }
  board = Board.new(fleet, [0, 1])
  expected = Score { overloaded_hosts: 2, excess: 0.25 + 0.125, hosts_in_use: 2, moves: 0 }
  expect score(board, :consolidate) == expected
  expect score(board, :relieve) == Score { ..expected, hosts_in_use: 0 }
}

// How many hosts are still overloaded after a plan with this goal.
fn overloaded_after(fleet: Fleet, start: [Int], goal: Goal) -> Int {
  model.overloaded_hosts(fleet, model.carried_out(fleet, start, propose(fleet, start, 9_999, goal)))
}

test "asking for consolidation never leaves more hosts overloaded" {
  for seed in 0..300 {
    (fleet, start) = model.random_fleet(u64(seed), 4 + seed % 9, 3 + seed % 5)
    expect overloaded_after(fleet, start, :consolidate) <= overloaded_after(fleet, start, :relieve)
  }
}

test "consolidation's dead ends don't cost the retry that clears one more host" {
  set_time_limit(120s)
  (fleet, start) = model.varied_fleet(479, 49)
  expect overloaded_after(fleet, start, each(Goal.all)) == 5
}

test "hosts that can't be emptied don't keep the others from being emptied" {
  // Each of the first 50 hosts is filled by one machine, which no other host could hold.
  fleet = Fleet {
    machines: List.filled(50, using([99])) + List.filled(4, using([1])),
    hosts: hosts_of(List.filled(50, u32(99)) + [10, 10]),
  }

  start = List.filled_by(50, host => host) + [50, 50, 51, 51]
  expect propose(fleet, start, 9, :consolidate) == [move(50, 50, 51), move(51, 50, 51)]
}

test "consolidation leaves no host that another could take over, however many can't be emptied" (
  seed: u64,
  dedicated: u8,
) {
  set_time_limit(120s)
  (roomy, placement) = model.random_fleet(seed, 10, 6)
  var fleet = roomy, start = placement

  // Each of these hosts is filled by one machine, which no other host could hold.
  for _ in 0..dedicated % 120 {
    start.push(fleet.hosts.size)
    fleet.hosts.push(Host { cpu: 99, memory: 0 })
    fleet.machines.push(using(List.filled(fleet.hours(), u32(99))))
  }

  end = model.carried_out(fleet, start, propose(fleet, start, Int.max_value(), :consolidate))
  expect model.mergeable_hosts(fleet, end) is none
}

test "hosts whose pinned machines keep a machine out don't hide one where room can be made" {
  // Machine 1 seems nearer to fitting on each of the last 12 hosts than on host 1, but a pinned
  // machine there is either too large or its rival.
  is_rival = each(false, true)
  var fleet = Fleet { machines: [pinned([7]), using([7]), using([5])], hosts: hosts_of([10, 10]) }
  var start: List<Int> = [0, 0, 1]
  for host in 2..14 {
    if is_rival { fleet.apart.push([1, start.size]) }
    fleet.machines.push(pinned([if is_rival { 1 } else { 4 }]))
    fleet.hosts.push(fleet.hosts[0])
    start.push(host)
  }

  expect propose(fleet, start, 9) == [move(2, 1, 2), move(1, 0, 1)]
}

// Adds a host with a pinned machine that keeps all others out, by its load or else as their rival.
fn add_blocked_host(edit fleet: Fleet, edit placement: List<Int>, edit rng: random.Rng) {
  (host, blocker) = (fleet.hosts.size, fleet.machines.size)
  fleet.hosts.push(Host { cpu: 20, memory: 20 })
  fleet.machines.push(Machine {
    cpu: List.filled_by(fleet.hours(), _ => u32(12 + rng.below(9))),
    memory: List.filled_by(fleet.hours(), _ => u32(16 + rng.below(5))),
    is_pinned: true,
  })

  placement.push(host)
  for machine, from in placement {
    if model.moved(fleet, placement, move(machine, from, host)) is not none {
      fleet.apart.push([machine, blocker])
    }
  }
}

test "no host stays overloaded that two moves would clear, however many hosts are blocked" {
  set_time_limit(120s)
  for seed in 0..400 {
    (small, placement) = model.random_fleet(u64(seed), 8, 4)
    var fleet = copy small, start = placement, rng = random.new(u64(seed + 1))
    for _ in 0..seed % 50 { add_blocked_host(edit fleet, edit start, edit rng) }

    // The blocked hosts take no part, so only the small fleet has to be searched.
    end = model.carried_out(fleet, start, propose(fleet, start, Int.max_value()))[..8].list()
    overloaded = model.overloaded_hosts(small, end)
    for next in model.neighbors(small, end) {
      for last in model.neighbors(small, next) {
        expect model.overloaded_hosts(small, last) == overloaded
      }
    }
  }
}

test "one move clears a host, though a crowd of its other machines can't leave" {
  // Any one machine's leaving would clear host 0, but only the largest may go to host 1. Host 2 is
  // worse off, and can't be cleared.
  var fleet = Fleet {
    machines: [using([20]), pinned([1]), pinned([50]), using([5])],
    hosts: hosts_of([10_015, 100, 10]),
  }

  fleet.machines.grow_by(1_000, using([10]))
  fleet.apart = List.filled_by(1_000, at => [1, 4 + at].list())
  expect propose(fleet, [0, 1, 2, 2].list() + List.filled(1_000, 0), 1) == [move(0, 0, 1)]
}

// Enlarges each overloaded host, and fills the new room with machines that a rival on every host
// holds in place. Each uses just the most that its host lacks, so it looks like the best one to
// move.
fn add_stuck_crowds(edit fleet: Fleet, edit placement: List<Int>, size: Size) {
  overloads = model.overloads_of(fleet, placement)
  idle = using(List.filled(fleet.hours(), u32(0)))
  first = fleet.machines.size
  for host in 0..fleet.hosts.size {
    var added = Host { cpu: 0, memory: 0 }
    for each in overloads.filter(each => each.host == host) {
      edit amount = if each.resource is :cpu { added.cpu } else { added.memory }
      amount = max(amount, u32(each.load - each.capacity))
    }

    member = Machine {
      cpu: List.filled(fleet.hours(), added.cpu),
      memory: List.filled(fleet.hours(), added.memory),
    }

    count = if member == idle { 0 } else { size }
    fleet.hosts[host].cpu += u32(count) * added.cpu
    fleet.hosts[host].memory += u32(count) * added.memory
    fleet.machines.push(Machine { ..idle, is_pinned: true })
    fleet.machines.grow_by(count, member)
    placement.grow_by(1 + count, host)
  }

  fleet.apart.push(List.filled_by(fleet.machines.size - first, at => first + at))
}

test "a budget of one move clears a host if any one move would, however many machines are stuck" {
  set_time_limit(120s)
  var cleared = 0
  for seed in 0..40 {
    (small, placement) = model.random_fleet(u64(seed), 12, 5)
    before = model.overloaded_hosts(small, placement)
    if model.neighbors(small, placement)
        .all(next => model.overloaded_hosts(small, next) == before) {
      continue
    }

    var fleet = copy small, start = copy placement
    add_stuck_crowds(edit fleet, edit start, 20 * seed)
    end = model.carried_out(fleet, start, propose(fleet, start, 1))
    expect model.overloaded_hosts(fleet, end) == before - 1
    cleared += 1
  }

  expect cleared > 20
}

test "relief passes over a draining host, as a destination and as a place to make room" {
  // Each of the last 12 hosts has room for machine 1, and would be nearer than host 1.
  fleet = Fleet {
    machines: [pinned([7]), using([7]), using([4])],
    hosts: hosts_of([10, 10, 4] + List.filled(12, u32(10)), List.filled_by(12, at => 3 + at)),
  }

  expect propose(fleet, [0, 0, 1], 9) == [move(2, 1, 2), move(1, 0, 1)]
}

test "a swap doesn't park a machine on a draining host" {
  machines = [using([6, 1]), using([0, 9]), pinned([7, 0]), pinned([4, 1])]
  fleet = Fleet { machines, hosts: hosts_of([10, 10, 8], draining: [2]) }
  expect propose(fleet, [0, 1, 0, 1], 9).is_empty()
}

test "consolidation sends nothing to a draining host, even one that has to stay in use" {
  fleet = Fleet { machines: [pinned([1]), using([1])], hosts: hosts_of([10, 10], draining: [0]) }
  expect propose(fleet, [0, 1], 9, :consolidate).is_empty()
}
