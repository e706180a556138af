import ./fleet { Fleet, Machine }
import ./samples { hosts_of, using }

test "plans are ranked by overloaded hosts, total overload, hosts in use, and then moves" {
  ranked = [
    Score { overloaded_hosts: 1, excess: 0.5, hosts_in_use: 5, moves: 5 },
    Score { overloaded_hosts: 1, excess: 0.5, hosts_in_use: 5, moves: 6 },
    Score { overloaded_hosts: 1, excess: 0.5, hosts_in_use: 6, moves: 4 },
    Score { overloaded_hosts: 1, excess: 0.6, hosts_in_use: 4, moves: 3 },
    Score { overloaded_hosts: 2, excess: 0.4, hosts_in_use: 3, moves: 2 },
  ]

  (a, b) = (each(0..5), each(0..5))
  expect ranked[a].beats(ranked[b]) == (a < b)
}

test "drained hosts and then machines rank after the overloads, and before hosts in use and moves" {
  base = Score { overloaded_hosts: 1, excess: 0.5, hosts_in_use: 0, moves: 0 }
  ranked = [
    Score { ..base, undrained_hosts: 1, undrained_machines: 3, hosts_in_use: 9, moves: 9 },
    Score { ..base, undrained_hosts: 1, undrained_machines: 4 },
    Score { ..base, undrained_hosts: 2, undrained_machines: 2 },
    Score { ..base, excess: 0.6 },
  ]

  (a, b) = (each(0..4), each(0..4))
  expect ranked[a].beats(ranked[b]) == (a < b)
}

test "a score counts the draining hosts that are in use, and their machines" {
  fleet = Fleet { machines: List.filled(4, using([0])), hosts: hosts_of([1, 1, 1, 1], [0, 1, 2]) }
  found = Score.of(Board.new(fleet, [0, 1, 0, 3]), :relieve)
  expect found.undrained_hosts == 2 and found.undrained_machines == 3
}

test "a score counts each resource as a share of the fleet's total" {
  machines = [Machine { cpu: [5, 7], memory: [0, 0] }, Machine { cpu: [0, 0], memory: [150, 0] }]
  fleet = Fleet { machines, hosts: hosts_of([4, 4, 4, 4]) }
  board = Board.new(fleet, [0, 1])
  expected = Score { overloaded_hosts: 2, excess: 0.25 + 0.125, hosts_in_use: 2, moves: 0 }
  expect Score.of(board, :consolidate) == expected
  expect Score.of(board, :relieve) == Score { ..expected, hosts_in_use: 0 }
}
