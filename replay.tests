import ./fleet { Machine }
import ./samples { hosts_of, move, pinned, using }

test "two machines can swap by way of a third host, but not directly" {
  fleet = Fleet { machines: [using([1, 6]), using([1, 5])], hosts: hosts_of([10, 10, 10]) }
  expect replay(fleet, [0, 1], [move(0, 0, 1), move(1, 1, 0)]) is none
  expect replay(fleet, [0, 1], [move(0, 0, 2), move(1, 1, 0), move(0, 2, 1)]) == [1, 0]
}

test "a move may fill its destination's memory, and no more" {
  last = each(40, 41)
  machines = [
    Machine { cpu: [0, 0], memory: [0, 60] },
    Machine { cpu: [0, 0], memory: [99, u32(last)] },
  ]
  fleet = Fleet { machines, hosts: hosts_of([1, 1]) }
  expect (replay(fleet, [0, 1], [move(0, 0, 1)]) is none) == (last == 41)
}

test "an overloaded host takes nothing, even in its quiet hours" {
  fleet = Fleet { machines: [using([0, 1]), using([11, 0])], hosts: hosts_of([10, 10]) }
  expect replay(fleet, [0, 1], [move(0, 0, 1)]) is none
}

test "a draining host takes nothing, even an idle machine that moves on" {
  fleet = Fleet { machines: [using([0])], hosts: hosts_of([10, 10, 10], draining: [1]) }
  expect replay(fleet, [0], [move(0, 0, 1), move(0, 1, 2)]) is none
  expect replay(fleet, [1], [move(0, 1, 2)]) == [2]
}

test "machines that must stay apart don't meet, even briefly" {
  fleet = Fleet {
    machines: [using([1]), using([1])],
    hosts: hosts_of([9, 9, 9]),
    apart: [[0, 0, 1]],
  }

  expect replay(fleet, [0, 1], [move(0, 0, 1), move(1, 1, 2)]) is none
  expect replay(fleet, [0, 1], [move(1, 1, 2), move(0, 0, 1)]) == [1, 2]
}

test "a move of a pinned machine, or one that makes no sense, is refused" {
  fleet = Fleet { machines: [using([1]), pinned([1])], hosts: hosts_of([9, 9, 9]) }
  bad = each(
    move(1, 0, 1),
    move(0, 2, 1),
    move(0, 0, 0),
    move(0, 0, 3),
    move(0, 0, -1),
    move(2, 0, 1),
  )
  expect replay(fleet, [0, 0], [bad]) is none
}
