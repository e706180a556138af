import ./fleet { Machine }
import ./samples { hosts_of, move, pinned, using }

test "a fleet with no overload is left alone" {
  fleet = Fleet { machines: [using([9, 1]), using([1, 9])], hosts: hosts_of([10, 10]) }
  expect propose(fleet, [0, 0], 9).is_empty()
  expect propose(Fleet { machines: [], hosts: hosts_of([1]) }, [], 9).is_empty()
}

test "a day machine joins a night machine" {
  machines = [pinned([7, 1]), using([7, 1]), using([2, 1]), using([1, 7])]
  expect propose(Fleet { machines, hosts: hosts_of([10, 10, 10]) }, [0, 0, 1, 2], 9)
    == [move(1, 0, 2)]
}

test "the machine that moves is the one that uses the scarce resource" {
  machines = [using([8]), Machine { cpu: [1], memory: [60] }, Machine { cpu: [1], memory: [50] }]
  expect propose(Fleet { machines, hosts: hosts_of([10, 10]) }, [0, 0, 0], 9) == [move(2, 0, 1)]
}

test "two small machines go if the large one fits nowhere" {
  fleet = Fleet { machines: [using([9]), using([2]), using([3])], hosts: hosts_of([10, 2, 3]) }
  expect propose(fleet, [0, 0, 0], 9) == [move(2, 0, 2), move(1, 0, 1)]
}

test "a small budget goes first to the hosts that it can clear, and then to the worst" {
  machines = [pinned([9]), using([8]), using([7]), pinned([9]), using([2]), pinned([9]), using([3])]
  fleet = Fleet { machines, hosts: hosts_of([10, 10, 10, 99]) }
  budget = each(0..6)
  all = [move(6, 2, 3), move(4, 1, 3), move(1, 0, 3), move(2, 0, 3)]
  expect propose(fleet, [0, 0, 0, 1, 1, 2, 2], budget) == all.first_items(budget)
}

test "an overload that can't be ended is lessened, by the machines that add to it" {
  fleet = Fleet {
    machines: [pinned([12, 0]), using([0, 5]), using([3, 0])],
    hosts: hosts_of([10, 10]),
  }

  expect propose(fleet, [0, 0, 0], 9) == [move(2, 0, 1)]
}

test "a host that has been cleared takes a machine in its valley" {
  machines = [pinned([6, 0]), using([6, 0]), pinned([0, 6]), using([0, 8])]
  fleet = Fleet { machines, hosts: hosts_of([10, 10, 6]) }
  expect propose(fleet, [0, 0, 1, 1], 9) == [move(1, 0, 2), move(3, 1, 0)]
}

test "a machine is moved out of another's way first, if the budget allows both moves" {
  fleet = Fleet { machines: [pinned([7]), using([7]), using([4])], hosts: hosts_of([10, 10, 4]) }
  expect propose(fleet, [0, 0, 1], 2) == [move(2, 1, 2), move(1, 0, 1)]
  expect propose(fleet, [0, 0, 1], 1).is_empty()
}

test "several machines make way for a large one" {
  machines = [pinned([7]), using([9]), using([3]), using([4])]
  fleet = Fleet { machines, hosts: hosts_of([10, 10, 3, 4]) }
  expect propose(fleet, [0, 0, 1, 1], 9) == [move(3, 1, 3), move(2, 1, 2), move(1, 0, 1)]
}

test "a rival makes way, unless it's pinned" {
  var fleet = Fleet {
    machines: [pinned([7]), using([7]), using([1])],
    hosts: hosts_of([10, 10, 1]),
    apart: [[1, 2]],
  }

  expect propose(fleet, [0, 0, 1], 9) == [move(2, 1, 2), move(1, 0, 1)]
  fleet.machines[2].is_pinned = true
  expect propose(fleet, [0, 0, 1], 9).is_empty()
}

test "two machines swap by way of a third host, whose room is then used again" {
  // Only host 2 can hold machine 0 while machine 1 takes its place, or hold machine 2 at all.
  movable = [using([6, 1]), using([0, 9]), using([8, 8])]
  machines = movable.list() + [pinned([7, 0]), pinned([4, 1]), pinned([3, 0])]
  fleet = Fleet { machines, hosts: hosts_of([10, 10, 8, 10]), apart: [[0, 5], [1, 5]] }
  swap = [move(0, 0, 2), move(1, 1, 0), move(0, 2, 1)]
  expect propose(fleet, [0, 1, 3, 0, 1, 3], 9) == swap.list() + [move(2, 3, 2)]
}

test "two full hosts can't swap, as neither could take the first machine" {
  machines = [pinned([6, 0]), using([6, 0]), pinned([0, 6]), using([0, 6])]
  expect propose(Fleet { machines, hosts: hosts_of([10, 10]) }, [0, 0, 1, 1], 9).is_empty()
}

test "machines that peak at different hours are gathered on one host, by one move each" {
  fleet = Fleet {
    machines: [using([8, 1, 1]), using([1, 8, 1]), using([1, 1, 8])],
    hosts: hosts_of([10, 10, 10]),
  }

  expect propose(fleet, [0, 1, 2], 9).is_empty()
  expect propose(fleet, [0, 1, 2], 9, :consolidate) == [move(0, 0, 2), move(1, 1, 2)]
}

test "no move is spent on a host that can't be wholly emptied" {
  machines = [using([1]), using([1]), pinned([1]), using([1])]
  var fleet = Fleet { machines, hosts: hosts_of([10, 10, 10]) }
  expect propose(fleet, [0, 0, 1, 1], 2, :consolidate).size == 2
  expect propose(fleet, [0, 0, 1, 1], 1, :consolidate).is_empty()
  fleet.apart = [[1, 2]]
  expect propose(fleet, [0, 0, 1, 1], 9, :consolidate).is_empty()
}

test "overloads get the budget before consolidation does" {
  machines = [using([1]), pinned([6]), using([6]), pinned([2])]
  fleet = Fleet { machines, hosts: hosts_of([1, 10, 10]) }
  expect propose(fleet, [0, 1, 1, 2], 1, :consolidate) == [move(2, 1, 2)]
}

test "a first choice that leaves another host stuck is reconsidered" {
  // The less bulky machine 3 would clear host 1, but would leave it no room for machine 1.
  machines = [pinned([7]), using([6]), using([8]), using([4])]
  fleet = Fleet { machines, hosts: hosts_of([8, 10, 8]), apart: [[1, 2]] }
  var board = Board.new(fleet, [0, 0, 1, 1])
  search(edit board, 9, :relieve)
  expect score(board, :relieve).overloaded_hosts == 1
  expect propose(fleet, [0, 0, 1, 1], 9) == [move(2, 1, 2), move(1, 0, 1)]
}
