// Joins two moves of one machine into one, where the stop between them turned out to be needless.

import ./plan { Move }

// Given a workable list, returns a workable one that ends in the same placement and is no longer.
pub fn shorten(moves: [Move], host_count: Size) -> List<Move> {
  // The moves keep their positions, and one that's dropped leaves a gap.
  var kept = List<Move?>(), latest = Map<Int, Int>()

  // No machine has left or come to a host after these positions.
  var last_departure = List.filled(host_count, -1), last_arrival = List.filled(host_count, -1)
  for at, move in moves {
    var from = move.from, position = at
    kept.push(none)
    if latest.swap_remove(move.machine) is some(earlier) and kept[earlier] is some(first) {
      // A destination that has only filled since the first move had room for the machine then, and
      // a source that has taken nothing since then can hold it until now.
      can_go_early = last_departure[move.to] <= earlier
      if can_go_early or last_arrival[first.from] <= earlier {
        from = first.from
        kept[earlier] = none
        if can_go_early { position = earlier }
      }
    }

    if from == move.to { continue }
    kept[position] = Move { ..move, from }
    latest[move.machine] = position
    last_departure[from] = max(last_departure[from], position)
    last_arrival[move.to] = max(last_arrival[move.to], position)
  }

  kept.filter_map(move => move)
}
