// Proposes the moves.

import random
import ./board { Board, stays_calm }
import ./consolidate
import ./drain
import ./fleet { Fleet, is_well_formed }
import ./plan {
  Goal, Move, after_moves, has_no_overload, has_nothing_to_drain, is_workable, no_move_drains,
  no_move_frees_a_host, no_move_helps, only_consolidates,
}
import ./relief
import ./stamina { Task, stage_allowance }

// An early move can take the room that a later one needs, so a small fleet is searched several
// times with other preferences. The retries together read about this many hours of machines and
// hosts.
const retry_allowance = 1_000_000
const max_retries = 32

// With shorter profiles than this, the work goes by the number of machines alone.
const min_charged_hours = 24

pub fn propose(fleet: Fleet, placement: [Int], budget: Int, goal: Goal = :relieve) -> List<Move> {
  proved require is_well_formed(fleet, placement), budget >= 0
  claim is_workable(fleet, placement, result) and result.size <= budget
  claim result.size == budget or no_move_helps(fleet, after_moves(placement, result))
  claim result.size == budget or no_move_drains(fleet, after_moves(placement, result))
  claim if goal is :consolidate { is_gathered(fleet, placement, result, budget) }
  claim respects_calm(fleet, placement, result, goal)

  if fleet.machines.is_empty() or budget == 0 { return [] }
  var board = Board.new(fleet, placement)
  var relief_dead_ends = search(edit board, budget, goal)

  // Without a dead end, each host got its first choice of machines to send away.
  if board.dead_ends == 0 { return board.moves }

  var best = board.moves, best_score = score(board, goal)
  var rng = random.new(0)  // The same request always gets the same plan.
  size = (fleet.machines.size + fleet.hosts.size) * max(fleet.hours(), min_charged_hours)
  for _ in 0..min(retry_allowance / size, max_retries) {
    invariant is_workable(fleet, placement, best) and best.size <= budget
    invariant board.fleet == fleet and board.start == placement and board.is_all_open()

    // Only relief decides this, so that asking for more never costs it a retry.
    if relief_dead_ends >= stage_allowance { break }
    board.start_over(edit rng)
    relief_dead_ends += search(edit board, budget, goal)
    next_score = score(board, goal)
    if next_score.beats(best_score) { (best, best_score) = (board.moves, next_score) }
  }

  best
}

// The budget is just used up, or else no move would lessen an overload.
spec fn is_relieved(board: Board, budget: Int) -> Bool {
  board.moves.size == budget
    or (board.moves.size < budget and no_move_helps(board.fleet, board.placement))
}

// Nor would one take a machine off a draining host.
spec fn is_finished(board: Board, budget: Int) -> Bool {
  is_relieved(board, budget)
    and (board.moves.size == budget or no_move_drains(board.fleet, board.placement))
}

// The budget is just used up, or else no move would free a host.
spec fn is_gathered(fleet: Fleet, start: [Int], moves: [Move], budget: Int) -> Bool {
  moves.size == budget or no_move_frees_a_host(fleet, after_moves(start, moves))
}

// A fleet with no overload and nothing to drain gets no moves, unless consolidation is the goal.
spec fn respects_calm(fleet: Fleet, start: [Int], moves: [Move], goal: Goal) -> Bool {
  not has_no_overload(fleet, start)
    or not has_nothing_to_drain(fleet, start)
    or moves.is_empty()
    or (goal is :consolidate and only_consolidates(start, moves))
}

// Relieves the overloads, then empties the draining hosts, and then others if that's the goal.
// Returns how many dead ends the first of those stages met.
fn search(edit board: Board, budget: Int, goal: Goal) -> Int {
  proved require board.is_all_open(), board.moves.is_empty(), budget >= 0
  claim board.is_set_up_like(old board) and is_finished(board, budget)
  claim if goal is :consolidate { is_gathered(board.fleet, board.start, board.moves, budget) }
  claim respects_calm(board.fleet, board.start, board.moves, goal)

  before = board.dead_ends
  relieve(edit board, budget)
  (dead_ends, after_relief) = (board.dead_ends - before, board.stamina)
  evacuate(edit board, budget)
  after_draining = board.stamina
  if goal is :consolidate { gather_best(edit board, budget) }

  // A stage runs those before it again, which mustn't leave them less for their retries.
  board.stamina.restore(:relief, after_relief)
  board.stamina.restore(:draining, after_draining)
  dead_ends
}

// Each gain may open the way to another. This ends, since a gain lowers the total overload.
fn relieve(edit board: Board, budget: Int) {
  proved require board.is_all_open(), board.moves.size <= budget
  claim board.is_set_up_like(old board) and is_relieved(board, budget)
  claim if (old board).is_calm() { board.moves == old board.moves }

  while board.moves.size < budget {
    invariant board.is_set_up_like(old board) and board.moves.size <= budget
    invariant if (old board).is_calm() { board.moves == old board.moves }

    before = board.moves.size
    relief.clear_hosts(edit board, budget)
    if board.moves.size == before { relief.ease_hosts(edit board, budget) }
    if board.moves.size == before { return }
    board.take_shortcuts()
  }
}

// Empties the draining hosts. Making room for their machines may also make some for an overload.
// This ends, since each round takes a machine off a draining host, and none ever goes to one.
fn evacuate(edit board: Board, budget: Int) {
  proved require board.is_all_open(), is_relieved(board, budget)
  claim board.is_set_up_like(old board) and is_finished(board, budget)
  claim if has_nothing_to_drain(board.fleet, board.start) { board.moves == old board.moves }

  while board.moves.size < budget {
    invariant board.is_set_up_like(old board) and is_relieved(board, budget)

    proof stays_calm(board)
    before = board.moves.size
    drain.empty_hosts(edit board, budget)
    if board.moves.size == before { return }
    board.take_shortcuts()
    relieve(edit board, budget)
  }
}

// Which hosts consolidation tries to empty first.
table Order       | task: Task {
  fewest_machines | :emptying
  smallest_hosts  | :filling
}

// A large host with few machines is quick to empty, but filling it may free more. So where the
// hosts differ in size, both orders are tried.
fn gather_best(edit board: Board, budget: Int) {
  proved require board.is_all_open(),
    is_finished(board, budget),
    respects_calm(board.fleet, board.start, board.moves, :consolidate)
  claim board.is_set_up_like(old board) and is_finished(board, budget)
  claim is_gathered(board.fleet, board.start, board.moves, budget)
  claim respects_calm(board.fleet, board.start, board.moves, :consolidate)

  if not consolidate.has_mixed_sizes(board) {
    gather(edit board, budget, :fewest_machines)
    return
  }

  var filled = copy board
  gather(edit board, budget, :fewest_machines)

  // Both draw on one allowance, or every retry would pay for the loser again.
  filled.stamina = board.stamina
  gather(edit filled, budget, :smallest_hosts)
  board.stamina = filled.stamina
  if score(filled, :consolidate).beats(score(board, :consolidate)) { board = filled }
}

// Empties hosts, each of which may give an overload or a drain the room that it lacked. This ends,
// since emptying a host adds neither to the total overload nor to a draining host.
fn gather(edit board: Board, budget: Int, order: Order) {
  proved require board.is_all_open(),
    is_finished(board, budget),
    respects_calm(board.fleet, board.start, board.moves, :consolidate)
  claim board.is_set_up_like(old board) and is_finished(board, budget)
  claim is_gathered(board.fleet, board.start, board.moves, budget)
  claim respects_calm(board.fleet, board.start, board.moves, :consolidate)

  while board.moves.size < budget {
    invariant respects_calm(board.fleet, board.start, board.moves, :consolidate)

    before = board.moves.size
    if order is :smallest_hosts { consolidate.fill_larger_hosts(edit board, budget) }
    if board.moves.size == before {
      consolidate.empty_hosts(edit board, order.task, budget, depth: 0)
    }

    if board.moves.size == before {
      consolidate.empty_hosts(edit board, order.task, budget, depth: 1)
    }

    if board.moves.size == before { return }
    prove respects_calm(board.fleet, board.start, board.moves, :consolidate)
    board.take_shortcuts()
    proof stays_calm(board)
    relieve(edit board, budget)
    evacuate(edit board, budget)
  }
}

// Less is better, and the earlier fields count first.
type Score {
  overloaded_hosts: Int,
  excess: F64,
  // The draining hosts that aren't empty, and the machines on them.
  undrained_hosts: Int = 0,
  undrained_machines: Int = 0,
  hosts_in_use: Int,
  moves: Int,
}

fn score(board: Board, goal: Goal) -> Score {
  undrained = board.placement.filter(host => board.fleet.hosts[host].is_draining)
  Score {
    overloaded_hosts: board.hosts.count(state => state.is_overloaded()),
    excess: board.weigh(
      board.hosts.sum(state => state.cpu.excess()),
      board.hosts.sum(state => state.memory.excess()),
    ),
    undrained_hosts: Set.of(undrained).size,
    undrained_machines: undrained.size,
    hosts_in_use: match goal {
      :relieve => 0
      :consolidate => board.hosts.count(state => not state.residents.is_empty())
    },
    moves: board.moves.size,
  }
}

fn Score.beats(self, other: Score) -> Bool {
  if @overloaded_hosts != other.overloaded_hosts {
    return @overloaded_hosts < other.overloaded_hosts
  }

  if @excess != other.excess { return @excess < other.excess }
  (@undrained_hosts, @undrained_machines, @hosts_in_use, @moves)
    < (other.undrained_hosts, other.undrained_machines, other.hosts_in_use, other.moves)
}
