// Joins two moves of one machine into one, where the stop between them turned out to be needless.

part proofs/shortcuts

import ./fleet { Fleet, Resource }
import ./plan {
  Move, after_move, after_moves, goes_to, is_allowed, is_workable, load_of, must_stay_apart,
}

// Given a workable list, returns a workable one that ends in the same placement and is no longer.
pub fn shorten(fleet: Fleet, start: [Int], moves: [Move]) -> List<Move> {
  proved require is_workable(fleet, start, moves)
  claim is_workable(fleet, start, result)
  claim after_moves(start, result) == after_moves(start, moves)
  claim result.size <= moves.size

  // It sends no machine to a host that the given list didn't use.
  claim every move in result { goes_to(moves, move.to) }

  // The moves keep their positions, and one that's dropped leaves a gap.
  var kept = List<Move?>(), latest = Map<Int, Int>()

  // No machine has left or come to a host after these positions.
  var last_departure = List.filled(fleet.hosts.size, -1)
  var last_arrival = List.filled(fleet.hosts.size, -1)
  for at, move in moves {
    invariant kept.size == at and are_allowed(fleet, start, kept)
    invariant after_slots(start, kept, at) == after_moves(start, moves[..at])
    invariant every machine, position in latest { is_last_move(kept, machine, position) }
    invariant are_bounds(kept, last_departure, last_arrival)
    invariant every slot in kept {
      if slot is some(each) { goes_to(moves, each.to) }
    }

    spec before = kept
    proof append(fleet, start, kept, move)
    var from = move.from, position = at
    kept.push(none)
    if latest.swap_remove(move.machine) is some(earlier) and kept[earlier] is some(first) {
      // A destination that has only filled since the first move had room for the machine then, and
      // a source that has taken nothing since then can hold it until now.
      can_go_early = last_departure[move.to] <= earlier
      if can_go_early or last_arrival[first.from] <= earlier {
        proof join(fleet, start, before, earlier, first, move, can_go_early)
        from = first.from
        kept[earlier] = none
        if can_go_early { position = earlier }
      }
    }

    if from == move.to { continue }
    kept[position] = Move { ..move, from }
    latest[move.machine] = position
    last_departure[from] = max(last_departure[from], position)
    last_arrival[move.to] = max(last_arrival[move.to], position)
  }

  proof close_gaps(fleet, start, kept, kept.size)
  kept.filter_map(move => move)
}
