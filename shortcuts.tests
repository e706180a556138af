import random
import ./model
import ./samples { hosts_of, move, using }

// Shortens the moves of two machines among four hosts, each of which can only hold one.
fn shortened(start: [Int], moves: [Move]) -> List<Move> {
  fleet = Fleet { machines: [using([1]), using([1])], hosts: hosts_of([1, 1, 1, 1]) }
  shorten(fleet, start, moves)
}

test "a machine goes straight to a host that had room all along" {
  expect shortened([0, 3], [move(0, 0, 1), move(1, 3, 0), move(0, 1, 2)])
    == [move(0, 0, 2), move(1, 3, 0)]
}

test "a machine waits where it is until its destination has room" {
  expect shortened([0, 2], [move(0, 0, 1), move(1, 2, 3), move(0, 1, 2)])
    == [move(1, 2, 3), move(0, 0, 2)]
}

test "a needless round trip is dropped, but a swap keeps its stop" {
  expect shortened([0, 3], [move(0, 0, 1), move(0, 1, 0)]).is_empty()
  swap = [move(0, 0, 2), move(1, 1, 0), move(0, 2, 1)]
  expect shortened([0, 1], swap) == swap
}

test "a random walk is still workable once it's shortened, and ends in the same place" {
  seed = u64(each(0..2_000))
  (fleet, start) = model.random_fleet(seed, 7, 4)
  var rng = random.new(seed + 1)
  walk = model.random_walk(fleet, start, 40, edit rng)
  end = model.carried_out(fleet, start, walk)
  expect model.carried_out(fleet, start, shorten(fleet, start, walk)) == end
}
