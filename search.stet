// Proposes the moves. It runs the stages in order, and keeps the best plan of several searches.

import random
import ./board { Board }
import ./consolidate { consolidate_hosts, is_consolidated, respects_calm }
import ./drain { drain_hosts, is_relieved_and_drained }
import ./effort { Effort, retries_for }
import ./fleet { Fleet, is_well_formed }
import ./plan { Goal, Move, after_moves, is_workable, no_move_drains, no_move_helps }
import ./relief { relieve_hosts }
import ./score { Score }

// An early move can take the room that a later one needs, so a small fleet is searched several
// times with other preferences.
pub fn propose(fleet: Fleet, placement: [Int], budget: Int, goal: Goal = :relieve) -> List<Move> {
  proved require is_well_formed(fleet, placement), budget >= 0
  claim is_workable(fleet, placement, result) and result.size <= budget
  claim result.size == budget or no_move_helps(fleet, after_moves(placement, result))
  claim result.size == budget or no_move_drains(fleet, after_moves(placement, result))
  claim if goal is :consolidate { is_consolidated(fleet, placement, result, budget) }
  claim respects_calm(fleet, placement, result, goal)

  if fleet.machines.is_empty() or budget == 0 { return [] }
  var board = Board.new(fleet, placement), effort = Effort.new()
  search(edit board, edit effort, budget, goal)

  // Without a dead end, each host got its first choice of machines to send away.
  if not board.has_met_dead_end { return board.moves }

  var best = board.moves, best_score = Score.of(board, goal)
  var rng = random.new(0)  // The same request always gets the same plan.
  for _ in 0..retries_for(fleet) {
    invariant is_workable(fleet, placement, best) and best.size <= budget
    invariant board.fleet == fleet and board.start == placement and board.is_all_open()

    if not effort.allows_retry() { break }
    board.start_over(edit rng)
    search(edit board, edit effort, budget, goal)
    next_score = Score.of(board, goal)
    if next_score.beats(best_score) { (best, best_score) = (board.moves, next_score) }
  }

  best
}

// Relieves the overloads, then empties the draining hosts, and then others if that's the goal.
fn search(edit board: Board, edit effort: Effort, budget: Int, goal: Goal) {
  proved require board.is_all_open(), board.moves.is_empty(), budget >= 0
  claim board.is_set_up_like(old board) and is_relieved_and_drained(board, budget)
  claim if goal is :consolidate {
    is_consolidated(board.fleet, board.start, board.moves, budget)
  }

  claim respects_calm(board.fleet, board.start, board.moves, goal)

  effort.begin_stage(:relief)
  relieve_hosts(edit board, edit effort, budget)
  effort.begin_stage(:draining)
  drain_hosts(edit board, edit effort, budget)
  if goal is :consolidate {
    effort.begin_stage(:consolidation)
    consolidate_hosts(edit board, edit effort, budget)
  }
}
