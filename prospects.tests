import ./fleet { Fleet, Machine }
import ./model
import ./plan { Move }
import ./samples { hosts_of, using }

test "room is sought on just those hosts that could take a machine if all unpinned ones left" {
  for seed in 0..40 {
    (fleet, start) = model.varied_fleet(u64(seed), 50 + seed)
    board = Board.new(fleet, start)
    for machine, from in start.first_items(10) {
      if fleet.machines[machine].is_pinned { continue }
      cleared = List.filled_by(start.size, other => {
        if other == machine or fleet.machines[other].is_pinned { start[other] } else { -1 }
      })

      expected = List
        .filled_by(fleet.hosts.size, host => host)
        .filter(to => model.moved(fleet, cleared, Move { machine, from, to }) is not none)
      expect nearest_hosts(board, machine, fleet.hosts.size, depth: 1).sorted() == expected
    }
  }
}

test "a host is jammed just while a stuck machine is in the way" {
  fleet = Fleet { machines: [using([6]), using([5]), using([9])], hosts: hosts_of([10, 10, 10, 5]) }
  var board = Board.new(fleet, [0, 1, 2])
  board.note_stuck(1)
  expect nearest_hosts(board, 0, 9, depth: 1) == [2, 1]
  expect nearest_hosts(board, 0, 9, depth: 2) == [1, 2]

  board.move(1, 3)
  board.move(0, 1)
  board.note_settled(0)
  depth = each(1, 2)
  expect is_jammed(board, 1, 2, depth)
  board.undo_to(0)
  expect not is_jammed(board, 1, 2, depth)
}

test "a host needs as many moves as its largest machines would take to make the room" {
  guest = each(Machine { cpu: [7], memory: [0] }, Machine { cpu: [0], memory: [70] })
  machines = [guest] + List.filled(3, Machine { cpu: [3], memory: [30] })
  fleet = Fleet { machines, hosts: hosts_of([10, 10]) }
  moves = each(0, 1, 2, 3, Int.max_value())
  expect needs_more_moves(Board.new(fleet, [0, 1, 1, 1]), 1, 0, moves) == (moves < 2)
}
