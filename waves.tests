import random
import ./model
import ./samples { hosts_of, move, using }
import ./wave_model

const loose = Limits { per_host: 9 }

test "a move doesn't overtake one that needs its room on the way through" {
  // Machine 0 parks on host 2 once machine 3 has left. Machine 2 would fit there at once.
  fleet = Fleet {
    machines: [using([8]), using([8]), using([5]), using([3])],
    hosts: hosts_of([10, 10, 10, 5, 3]),
  }

  moves = [move(3, 2, 4), move(0, 0, 2), move(1, 1, 0), move(0, 2, 1), move(2, 3, 2)]
  expect schedule(fleet, [0, 1, 3, 2], moves, loose) == moves.map(each => List.filled(1, each))
}

test "a move doesn't overtake a rival that's on its way through" {
  fleet = Fleet {
    machines: [using([1]), using([1])],
    hosts: hosts_of([9, 9, 9, 9]),
    apart: [[0, 1]],
  }

  moves = [move(0, 0, 2), move(0, 2, 3), move(1, 1, 2)]
  expect schedule(fleet, [0, 1], moves, loose) == moves.map(each => List.filled(1, each))
}

test "a place goes to the first move, even if a later one made room for it" {
  // Move 2 was listed after move 1 for its room, but move 4 makes enough of it sooner.
  fleet = Fleet {
    machines: [using([1]), using([5]), using([5]), using([1]), using([5])],
    hosts: hosts_of([1, 10, 5, 10, 10, 1]),
    apart: [[0, 1], [0, 3]],
  }

  moves = [move(0, 3, 0), move(1, 1, 3), move(2, 2, 1), move(3, 5, 3), move(4, 1, 4)]
  expect schedule(fleet, [3, 1, 2, 5, 1], moves, Limits { per_host: 9, at_once: 2 })
    == [[moves[0], moves[4]], [moves[1], moves[2]], [moves[3]]]
}

fn expect_good_waves_for_a_walk(seed: u64) {
  var rng = random.new(seed +% 1)
  (fleet, start) = model.random_fleet(seed, 4 + rng.below(14), 3 + rng.below(5))
  moves = model.random_walk(fleet, start, 100, edit rng)
  limits = Limits { per_host: 1 + rng.below(4), at_once: rng.below(2) * rng.below(5) }
  wave_model.expect_good(fleet, start, moves, schedule(fleet, start, moves, limits), limits)
}

test "waves for random walks keep every rule" {
  set_time_limit(120s)
  for seed in 0..2_000 { expect_good_waves_for_a_walk(u64(seed)) }
}

// `stet test --for` goes on drawing new walks for this one.
test "waves for any walk keep every rule" (seed: u64) { expect_good_waves_for_a_walk(seed) }
