// Proposes the moves. Nothing here is proved, so each proposal is replayed before it's used.

import ./board { Board }
import ./consolidate
import ./fleet { Fleet, is_well_formed }
import ./plan { Goal, Move }
import ./relief

pub fn propose(fleet: Fleet, placement: [Int], budget: Int, goal: Goal = :relieve) -> List<Move> {
  proved require is_well_formed(fleet, placement)

  if fleet.machines.is_empty() { return [] }
  var board = Board.new(fleet, placement)

  // Each gain may open the way to another. This ends, since a gain lowers the total overload, or
  // else empties a host without raising it.
  while board.moves.size < budget and improve(edit board, budget, goal) { board.take_shortcuts() }

  board.moves
}

// Runs the most valuable pass that gains anything, and returns false if none does.
fn improve(edit board: Board, budget: Int, goal: Goal) -> Bool {
  before = board.moves.size
  relief.clear_hosts(edit board, budget)
  if board.moves.size == before { relief.ease_hosts(edit board, budget) }
  if goal is :consolidate {
    for depth in 0..=1 {
      if board.moves.size > before { break }
      consolidate.empty_hosts(edit board, budget, depth)
    }
  }

  board.moves.size > before
}
