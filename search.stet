// Proposes the moves. It runs the stages in order, and keeps the best plan of several searches.

import random
import ./board { Board }
import ./consolidate { consolidate_hosts, is_consolidated, respects_calm }
import ./drain { drain_hosts, is_relieved_and_drained }
import ./fleet { Fleet, is_well_formed }
import ./plan { Goal, Move, after_moves, is_workable, no_move_drains, no_move_helps }
import ./relief { relieve_hosts }
import ./score { Score }
import ./stamina { stage_allowance }

// An early move can take the room that a later one needs, so a small fleet is searched several
// times with other preferences. The retries together read about this many hours of machines and
// hosts.
const retry_allowance = 1_000_000
const max_retries = 32

// With shorter profiles than this, the work goes by the number of machines alone.
const min_charged_hours = 24

pub fn propose(fleet: Fleet, placement: [Int], budget: Int, goal: Goal = :relieve) -> List<Move> {
  proved require is_well_formed(fleet, placement), budget >= 0
  claim is_workable(fleet, placement, result) and result.size <= budget
  claim result.size == budget or no_move_helps(fleet, after_moves(placement, result))
  claim result.size == budget or no_move_drains(fleet, after_moves(placement, result))
  claim if goal is :consolidate { is_consolidated(fleet, placement, result, budget) }
  claim respects_calm(fleet, placement, result, goal)

  if fleet.machines.is_empty() or budget == 0 { return [] }
  var board = Board.new(fleet, placement)
  var relief_dead_ends = search(edit board, budget, goal)

  // Without a dead end, each host got its first choice of machines to send away.
  if board.dead_ends == 0 { return board.moves }

  var best = board.moves, best_score = Score.of(board, goal)
  var rng = random.new(0)  // The same request always gets the same plan.
  size = (fleet.machines.size + fleet.hosts.size) * max(fleet.hours(), min_charged_hours)
  for _ in 0..min(retry_allowance / size, max_retries) {
    invariant is_workable(fleet, placement, best) and best.size <= budget
    invariant board.fleet == fleet and board.start == placement and board.is_all_open()

    // Only relief decides this, so that asking for more never costs it a retry.
    if relief_dead_ends >= stage_allowance { break }
    board.start_over(edit rng)
    relief_dead_ends += search(edit board, budget, goal)
    next_score = Score.of(board, goal)
    if next_score.beats(best_score) { (best, best_score) = (board.moves, next_score) }
  }

  best
}

// Relieves the overloads, then empties the draining hosts, and then others if that's the goal.
// Returns how many dead ends the first of those stages met.
fn search(edit board: Board, budget: Int, goal: Goal) -> Int {
  proved require board.is_all_open(), board.moves.is_empty(), budget >= 0
  claim board.is_set_up_like(old board) and is_relieved_and_drained(board, budget)
  claim if goal is :consolidate {
    is_consolidated(board.fleet, board.start, board.moves, budget)
  }

  claim respects_calm(board.fleet, board.start, board.moves, goal)

  before = board.dead_ends
  relieve_hosts(edit board, budget)
  (dead_ends, after_relief) = (board.dead_ends - before, board.stamina)
  drain_hosts(edit board, budget)
  after_draining = board.stamina
  if goal is :consolidate { consolidate_hosts(edit board, budget) }

  // A stage runs those before it again, which mustn't leave them less for their retries.
  board.stamina.restore(:relief, after_relief)
  board.stamina.restore(:draining, after_draining)
  dead_ends
}
