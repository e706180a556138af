import random
import ./model
import ./samples { hosts_of, move, using }
import ./wave_model

const loose = Limits { per_host: 9 }

test "the room that a machine leaves is only free from the next wave" {
  fleet = Fleet { machines: [using([1, 6]), using([1, 5])], hosts: hosts_of([10, 10, 10]) }
  expect not may_run(fleet, [0, 1], [[move(1, 1, 2), move(0, 0, 1)]], loose)
  expect may_run(fleet, [0, 1], [[move(1, 1, 2)], [move(0, 0, 1)]], loose)
}

test "a rival that's still leaving bars its host" {
  fleet = Fleet { machines: [using([1]), using([1])], hosts: hosts_of([9, 9, 9]), apart: [[0, 1]] }
  expect not may_run(fleet, [0, 1], [[move(1, 1, 2), move(0, 0, 1)]], loose)
  expect may_run(fleet, [0, 1], [[move(1, 1, 2)], [move(0, 0, 1)]], loose)
}

test "a wave isn't empty, and doesn't move a machine twice" {
  fleet = Fleet { machines: [using([1])], hosts: hosts_of([9, 9, 9]) }
  expect not may_run(fleet, [0], [[move(0, 0, 1)], []], loose)
  expect not may_run(fleet, [0], [[move(0, 0, 1), move(0, 1, 2)]], loose)
}

test "the check of waves agrees with the model on random walks that are cut into waves" {
  var passed = 0, refused = 0
  for seed in 0..3_000 {
    (fleet, start) = model.random_fleet(u64(seed), 9, 5)
    var rng = random.new(u64(seed + 1)), waves = List<Wave>()
    for step in model.random_walk(fleet, start, 20, edit rng) {
      if waves.is_empty() or rng.below(2) == 0 { waves.push([]) }
      waves[waves.size - 1].push(step)
    }

    limits = Limits { per_host: 1 + rng.below(4), at_once: rng.below(5) }
    is_safe = may_run(fleet, start, waves, limits)
    expect is_safe == wave_model.keep_the_rules(fleet, start, waves, limits)
    if is_safe { passed += 1 } else { refused += 1 }
  }

  expect passed > 500 and refused > 500
}

test "a reordering may not add, drop or alter a move, or reorder one machine's" {
  (out, back, other) = (move(0, 0, 1), move(0, 1, 0), move(1, 0, 2))
  moves = [out, back, other]
  expect only_reorders([other, out, back], moves)
  expect not only_reorders([back, out, other], moves)
  expect not only_reorders([out, back], moves)
  expect not only_reorders([out, back, other, other], moves)
  expect not only_reorders([out, back, move(1, 0, 1)], moves)
}
