import ./fleet { Machine }
import ./model
import ./samples { hosts_of, using }

test "a machine goes where its peak meets a valley" {
  fleet = Fleet {
    machines: [using([4, 1]), using([5, 1]), using([1, 5])],
    hosts: hosts_of([10, 10, 10]),
  }

  expect Board.new(fleet, [0, 1, 2]).best_host(0) == 2
}

test "of hosts that suit equally the fullest is chosen, and an empty one comes last" {
  fleet = Fleet { machines: [using([2]), using([1]), using([5])], hosts: hosts_of([9, 2, 9, 9]) }
  var board = Board.new(fleet, [0, 2, 3])
  for expected in [3, 2, 1] {
    expect board.best_host(0) == expected
    board.set_closed(expected, true)
  }

  expect board.best_host(0) is none
}

test "a host is passed over for a rival, for memory, or for an hour that is nobody's peak" {
  machines = [
    Machine { cpu: [6, 5, 0], memory: [1, 1, 1] },
    using([0, 0, 0]),
    Machine { cpu: [0, 0, 0], memory: [0, 100, 0] },
    using([0, 6, 7]),
  ]

  fleet = Fleet { machines, hosts: hosts_of([10, 10, 10, 10]), apart: [[1, 0]] }
  expect Board.new(fleet, [0, 1, 2, 3]).best_host(0) is none
}

type Third = Int where 0 <= it < 3

test "after moves and undos, a board is what a new one would be" (
  steps: List<(Third, Third)>,
  kept: u8,
) {
  fleet = Fleet {
    machines: [using([4, 1]), using([5, 2]), using([1, 5])],
    hosts: hosts_of([6, 7, 8]),
  }

  var board = Board.new(fleet, [0, 0, 1]), expected = [0, 0, 1]
  for at, (machine, to) in steps {
    board.move(machine, to)
    if at < kept { expected[machine] = to }
  }

  board.undo_to(kept)
  expect board.placement == expected and board.moves.size == min(steps.size, kept)
  for host, fresh in Board.new(fleet, expected).hosts {
    state = board.hosts[host]
    expect state.residents.sorted() == fresh.residents
    expect state.cpu.by_hour == fresh.cpu.by_hour and state.cpu.least == fresh.cpu.least
  }
}

// A host's highest load of each resource, as shares of the fleet's total, added together.
fn peaks_of(fleet: Fleet, placement: [Int], host: Int) -> F64 {
  Resource.all.sum(resource => {
    var load = List.filled(fleet.hours(), 0)
    for machine, home in placement {
      if home != host { continue }
      for hour, amount in fleet.machines[machine].profile(resource) { load[hour] += amount }
    }

    F64(load.max() else 0) / F64(max(fleet.hosts.sum(has => Int(has.capacity(resource))), 1))
  })
}

test "a machine goes where the peaks rise least, and to an empty host only if no other will do" {
  for seed in 0..40 {
    (fleet, start) = model.varied_fleet(u64(seed), 30 + seed)
    board = Board.new(fleet, start)
    for machine, from in start.first_items(10) {
      if fleet.machines[machine].is_pinned { continue }
      var rises = Map<Int, F64>()
      for to in 0..fleet.hosts.size {
        next = model.moved(fleet, start, Move { machine, from, to }) else continue
        rises[to] = peaks_of(fleet, next, to) - peaks_of(fleet, start, to)
      }

      if rises.any((host, _) => start.has(host)) { rises.retain((host, _) => start.has(host)) }
      expect (board.best_host(machine) is none) == rises.is_empty()
      best = board.best_host(machine) else continue

      // The two sides round differently.
      expect rises.all((_, rise) => rises[best] <= rise + 1e-13)
    }
  }
}
