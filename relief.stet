// Decides which overloaded hosts get the budget, and how hard to try for each.

import ./board { Board }
import ./cover
import ./effort { Effort, Reach, Task, Trial }
import ./evict
import ./excess { Excess }
import ./plan { adds_to_overload, is_pinned, no_move_helps, no_move_relieves }
import ./steps { Step }

// The short ways to clear a host are tried in order of their length. After those, any will do.
const clearing_steps: List<Step> = [:direct, :one_detour, :two_detours, :deep_detours]
const easing_steps: List<Step> = [:direct, :many_detours]

// How many moves a host's handicap can be worth.
const max_delay = 4.0

// The budget is just used up, or else no move would lessen an overload.
pub spec fn is_relieved(board: Board, budget: Int) -> Bool {
  board.moves.size == budget
    or (board.moves.size < budget and no_move_helps(board.fleet, board.placement))
}

// Ends or lessens the overloads, in rounds, as each gain may open the way to another. This ends,
// since a gain lowers the total overload.
pub fn relieve_hosts(edit board: Board, edit effort: Effort, budget: Int) {
  proved require board.is_all_open(), board.moves.size <= budget
  claim board.is_set_up_like(old board) and is_relieved(board, budget)
  claim if (old board).is_calm() { board.moves == old board.moves }

  while board.moves.size < budget {
    invariant board.is_set_up_like(old board) and board.moves.size <= budget
    invariant if (old board).is_calm() { board.moves == old board.moves }

    before = board.moves.size
    clear_hosts(edit board, edit effort, budget)
    if board.moves.size == before { ease_hosts(edit board, edit effort, budget) }
    if board.moves.size == before { return }
    board.take_shortcuts()
  }
}

// An overloaded host that's waiting for its next attempt.
type Job {
  host: Int,
  // The moves that it would take if there were room everywhere.
  fewest: Int,
  // How many of the clearing steps have failed. Each shows that it takes one more move.
  failures: Int = 0,
  severity: F64,
  // It waits as if it took this many more moves.
  delay: F64,
}

fn is_sooner(a: Job, b: Job) -> Bool {
  a_moves = F64(a.fewest + a.failures) + a.delay
  b_moves = F64(b.fewest + b.failures) + b.delay
  if a_moves != b_moves { return a_moves < b_moves }
  if a.severity != b.severity { a.severity > b.severity } else { a.host < b.host }
}

// Clears as many hosts as it can, starting with those that take the fewest moves.
fn clear_hosts(edit board: Board, edit effort: Effort, budget: Int) {
  proved require board.is_all_open()
  claim board.continues(old board, budget)
  claim if (old board).is_calm() { board.moves == old board.moves }

  var jobs = Heap<Job>()
  for host, state in board.hosts {
    invariant if board.is_calm() { jobs.items().is_empty() }

    if not state.is_overloaded() { continue }
    excess = Excess.of(board, host)
    if not cover.can_cover(excess.needs, excess.offers) { continue }
    fewest = cover.choose(excess.needs, excess.offers).size
    jobs.push(
      Job { host, fewest, severity: excess.total(), delay: max_delay * state.handicap },
      is_sooner,
    )
  }

  while board.moves.size < budget and jobs.pop(is_sooner) is some(job) {
    if not try_to_clear(edit board, edit effort, job, budget)
        and job.failures + 1 < clearing_steps.size {
      jobs.push(Job { ..job, failures: job.failures + 1 }, is_sooner)
    }
  }
}

fn try_to_clear(edit board: Board, edit effort: Effort, job: Job, budget: Int) -> Bool {
  proved require board.is_all_open()
  claim board.continues(old board, budget)

  step = clearing_steps[job.failures]
  limit = step.limit(board.moves.size + job.fewest, budget)
  task: Task = if step.max_detours is none { :any_clearing } else { :quick_clearing }
  effort.run_trial(task, trial => {
    for depth in 0..=step.depth {
      reach = trial.begin_attempt(limit, depth) else break
      if evict.clear(edit board, edit trial, job.host, reach) { return true }
    }

    false
  })
}

// Lessens the overloads that can't be ended, starting with the worst host.
fn ease_hosts(edit board: Board, edit effort: Effort, budget: Int) {
  proved require board.is_all_open()
  claim board.continues(old board, budget)
  claim if old board.moves.size == board.moves.size and board.moves.size < budget {
    no_move_helps(board.fleet, board.placement)
  }

  claim if (old board).is_calm() { board.moves == old board.moves }

  spec fleet = board.fleet
  spec placement = board.placement
  var overloaded = List<(F64, Int)>()
  for host, state in board.hosts {
    invariant every done in 0..host {
      no_move_relieves(fleet, placement, done) or any each in overloaded { each.1 == done }
    }

    invariant if board.is_calm() { overloaded.is_empty() }

    if state.is_overloaded() { overloaded.push((Excess.of(board, host).total(), host)) }
  }

  overloaded.sort_by(((severity, _)) => -severity)
  for round, step in easing_steps {
    invariant if round > 0
        and old board.moves.size == board.moves.size
        and board.moves.size < budget {
      no_move_helps(fleet, placement)
    }

    for at, (_, host) in overloaded {
      invariant board.continues(old board, budget)
      invariant if old board.moves.size == board.moves.size and board.moves.size < budget {
        (round == 0 or no_move_helps(fleet, placement))
          and every done in overloaded[..at] { no_move_relieves(fleet, placement, done.1) }
      }

      _ = effort.run_trial(:easing, trial => {
        reach = trial.begin_attempt(budget, step.depth) else return false
        start = board.moves.size
        board.set_closed(host, true)
        ease(edit board, edit trial, host, reach)
        board.set_closed(host, false)
        board.moves.size > start
      })
    }
  }
}

// Every machine that would help is offered a direct move, even once patience has run out.
fn ease(edit board: Board, edit trial: Trial, host: Int, reach: Reach) {
  proved require every other in 0..board.hosts.size { other == host or board.is_open(other) }
  claim board.continues(old board, reach.limit)
  claim if old board.moves.size == board.moves.size and board.moves.size < reach.limit {
    no_move_relieves(board.fleet, board.placement, host)
  }

  var stuck = Set<Int>(), excess = Excess.of(board, host)
  while board.moves.size < reach.limit and excess.can_be_lessened() {
    invariant board.continues(old board, reach.limit) and excess.spares_pinned(board.fleet)
    invariant if old board.moves.size == board.moves.size {
      are_stuck(old board, stuck) and overlooks_none(old board, host, excess, stuck)
    }

    before = board.moves.size
    leaving = cover.choose(excess.needs, excess.offers)
    if leaving.is_empty() { panic("a machine would help, but none was chosen") }
    for machine in leaving {
      invariant board.continues(old board, reach.limit)
      invariant if old board.moves.size == board.moves.size {
        are_stuck(old board, stuck) and overlooks_none(old board, host, excess, stuck)
      }

      if not evict.send_away(edit board, edit trial, machine, reach) { stuck.add(machine) }
    }

    if board.moves.size > before { excess = Excess.of(board, host) }
    excess.rule_out(stuck)

    // Finding the rest out one choice at a time would be quadratic on a host with many machines.
    if trial.is_out_of_patience() {
      stuck.add_all(excess.stuck_machines(board))
      excess.rule_out(stuck)
    }
  }
}

spec fn are_stuck(board: Board, machines: Set<Int>) -> Bool {
  every machine in machines { board.has_no_place_for(machine) }
}

// Each machine whose leaving would help the host is still to be tried, or else is stuck.
spec fn overlooks_none(board: Board, host: Int, excess: Excess, stuck: Set<Int>) -> Bool {
  every machine, home in board.placement {
    if home == host
        and not is_pinned(board.fleet, machine)
        and adds_to_overload(board.fleet, board.placement, machine) {
      excess.counts_on(machine) or stuck.has(machine)
    }
  }
}
