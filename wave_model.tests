// A slow and plain version of the rules for waves.

import ./fleet { Fleet }
import ./model
import ./plan { Limits, Move, Wave }

// Checks the waves that were made of a workable list of moves.
pub fn expect_good(fleet: Fleet, start: [Int], moves: [Move], waves: [Wave], limits: Limits) {
  expect keep_the_rules(fleet, start, waves, limits) and keeps_order(moves, waves)
  expect positions_in(moves, waves).all(wave => not wave.is_empty() and wave.is_sorted())
  if limits.at_once == 1 { expect waves.flat_map(wave => wave) == moves }
  expect idle_move(fleet, start, waves, limits) is none
  expect unfair_pair(fleet, start, moves, waves, limits) is none
}

// A move that could be in an earlier wave, with the others left where they are.
fn idle_move(fleet: Fleet, start: [Int], waves: [Wave], limits: Limits) -> Move? {
  for late, wave in waves {
    for at, move in wave {
      for early in 0..late {
        var other = copy waves
        _ = other[late].remove(at)
        other[early].push(move)
        if keep_the_rules(fleet, start, other, limits)
            and keeps_order(waves.flat_map(each => each), other) {
          return move
        }
      }
    }
  }

  none
}

// Two moves that could trade waves, so that the one that's listed first goes first. Two that go to
// the same host are left out, since room there may have been kept for a third (see README.md).
fn unfair_pair(
  fleet: Fleet,
  start: [Int],
  moves: [Move],
  waves: [Wave],
  limits: Limits,
) -> (Move, Move)? {
  positions = positions_in(moves, waves)
  for late in 0..waves.size {
    for early in 0..late {
      for i, loser in positions[late] {
        for j, winner in positions[early] {
          if winner < loser or moves[winner].to == moves[loser].to { continue }
          var other = copy waves
          (other[early][j], other[late][i]) = (moves[loser], moves[winner])
          if keep_the_rules(fleet, start, other, limits) and keeps_order(moves, other) {
            return (moves[loser], moves[winner])
          }
        }
      }
    }
  }

  none
}

// The waves have just these moves, and each machine's are in the same order.
fn keeps_order(moves: [Move], waves: [Wave]) -> Bool {
  waves.flat_map(wave => wave).sorted_by(move => move.machine)
    == moves.sorted_by(move => move.machine)
}

// Where each wave's moves are in the list. A machine may make the same move more than once.
fn positions_in(moves: [Move], waves: [Wave]) -> List<List<Int>> {
  var unseen = moves.map(move => some(move))
  waves.map(wave => wave.map(move => {
    at = unseen.find(move) else panic("{move} isn't in the list")
    unseen[at] = none
    at
  }))
}

// Whether each wave keeps the rules and the limits. A wave may be empty here.
pub fn keep_the_rules(fleet: Fleet, start: [Int], waves: [Wave], limits: Limits) -> Bool {
  var placement = copy start
  for wave in waves {
    if limits.at_once > 0 and wave.size > limits.at_once { return false }
    if not wave.all(move => may_share(fleet, placement, wave, move, limits)) { return false }
    for move in wave { placement[move.machine] = move.to }
  }

  true
}

fn may_share(fleet: Fleet, placement: [Int], wave: [Move], move: Move, limits: Limits) -> Bool {
  // Those that are leaving the destination still count there.
  var fullest = copy placement
  for other in wave {
    if other.to == move.to { fullest[other.machine] = move.to }
  }

  placement[move.machine] == move.from
    and wave.count(other => other.machine == move.machine) == 1
    and [move.from, move.to].all(host => {
      wave.count(other => other.from == host or other.to == host) <= limits.per_host
    })
    and model.overloads_on(fleet, fullest, move.to).is_empty()
    and not fleet.apart.any(group => {
      group.has(move.machine)
        and group.any(other => other != move.machine and fullest[other] == move.to)
    })
}
