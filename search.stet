// Proposes the moves. Nothing here is proved, so each proposal is replayed before it's used.

import ./board { Board }
import ./fleet { Fleet, is_well_formed }
import ./plan { Move }
import ./relief

pub fn propose(fleet: Fleet, placement: [Int], budget: Int) -> List<Move> {
  proved require is_well_formed(fleet, placement)

  if fleet.machines.is_empty() { return [] }
  var board = Board.new(fleet, placement)

  // A host that has been cleared may have room for others, so the search goes round again. Each
  // round but the last lowers the total overload.
  while board.moves.size < budget {
    before = board.moves.size
    relief.clear_hosts(edit board, budget)
    if board.moves.size == before { relief.ease_hosts(edit board, budget) }
    if board.moves.size == before { break }
    board.take_shortcuts()
  }

  board.moves
}
