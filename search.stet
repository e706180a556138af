// Proposes the moves. Nothing here is proved, so each proposal is replayed before it's used.

import random
import ./board { Board }
import ./consolidate
import ./evict { stamina }
import ./fleet { Fleet, is_well_formed }
import ./plan { Goal, Move }
import ./relief

// An early move can take the room that a later one needs, so a small fleet is searched several
// times with other preferences. The retries together read about this many hours of machines and
// hosts.
const retry_allowance = 1_000_000
const max_retries = 32

// With shorter profiles than this, the work goes by the number of machines alone.
const min_charged_hours = 24

pub fn propose(fleet: Fleet, placement: [Int], budget: Int, goal: Goal = :relieve) -> List<Move> {
  proved require is_well_formed(fleet, placement)

  if fleet.machines.is_empty() or budget == 0 { return [] }
  var board = Board.new(fleet, placement)
  search(edit board, budget, goal)

  // Without a dead end, each host got its first choice of machines to send away.
  if board.dead_ends == 0 { return board.moves }

  var best = board.moves, best_score = score(board, goal)
  var rng = random.new(0)  // The same request always gets the same plan.
  size = (fleet.machines.size + fleet.hosts.size) * max(fleet.hours(), min_charged_hours)
  for _ in 0..min(retry_allowance / size, max_retries) {
    if board.dead_ends >= stamina { break }
    board.start_over(edit rng)
    search(edit board, budget, goal)
    next_score = score(board, goal)
    if next_score.beats(best_score) { (best, best_score) = (board.moves, next_score) }
  }

  best
}

// Each gain may open the way to another. This ends, since a gain lowers the total overload, or else
// empties a host without raising it.
fn search(edit board: Board, budget: Int, goal: Goal) {
  while board.moves.size < budget and improve(edit board, budget, goal) { board.take_shortcuts() }
}

// Runs the most valuable pass that gains anything, and returns false if none does.
fn improve(edit board: Board, budget: Int, goal: Goal) -> Bool {
  before = board.moves.size
  relief.clear_hosts(edit board, budget)
  if board.moves.size == before { relief.ease_hosts(edit board, budget) }
  if goal is :consolidate {
    for depth in 0..=1 {
      if board.moves.size > before { break }
      consolidate.empty_hosts(edit board, budget, depth)
    }
  }

  board.moves.size > before
}

// Less is better, and the earlier fields count first.
type Score { overloaded_hosts: Int, excess: F64, hosts_in_use: Int, moves: Int }

fn score(board: Board, goal: Goal) -> Score {
  Score {
    overloaded_hosts: board.hosts.count(state => state.is_overloaded()),
    excess: board.weigh(
      board.hosts.sum(state => state.cpu.excess()),
      board.hosts.sum(state => state.memory.excess()),
    ),
    hosts_in_use: match goal {
      :relieve => 0
      :consolidate => board.hosts.count(state => not state.residents.is_empty())
    },
    moves: board.moves.size,
  }
}

fn Score.beats(self, other: Score) -> Bool {
  if @overloaded_hosts != other.overloaded_hosts {
    return @overloaded_hosts < other.overloaded_hosts
  }

  if @excess != other.excess { return @excess < other.excess }
  (@hosts_in_use, @moves) < (other.hosts_in_use, other.moves)
}
