// Decides which overloaded hosts get the budget, and how hard to try for each.

import ./board { Board }
import ./cover
import ./evict { Reach }
import ./excess { Excess }

const max_depth = 2

// Plans with up to this many moves more than a host's fewest are tried in order of their length.
// After those, any plan will do.
const max_counted_detours = 2

// How many moves a host's handicap can be worth.
const max_delay = 4.0

// An overloaded host that's waiting for its next attempt.
type Job {
  host: Int,
  // The moves that it would take if there were room everywhere.
  fewest: Int,
  // How many more the next attempt may use.
  detours: Int = 0,
  severity: F64,
  // It waits as if it took this many more moves.
  delay: F64,
}

fn is_sooner(a: Job, b: Job) -> Bool {
  (a_moves, b_moves) = (F64(a.fewest + a.detours) + a.delay, F64(b.fewest + b.detours) + b.delay)
  if a_moves != b_moves { return a_moves < b_moves }
  if a.severity != b.severity { a.severity > b.severity } else { a.host < b.host }
}

// Clears as many hosts as it can, starting with those that take the fewest moves.
pub fn clear_hosts(edit board: Board, budget: Int) {
  proved require board.is_all_open()
  claim board.continues(old board, budget)

  var jobs = Heap<Job>()
  for host, state in board.hosts {
    if not state.is_overloaded() { continue }
    excess = Excess.of(board, host)
    if not cover.can_cover(excess.needs, excess.offers) { continue }
    fewest = cover.choose(excess.needs, excess.offers).size
    jobs.push(
      Job { host, fewest, severity: excess.total(), delay: max_delay * state.handicap },
      is_sooner,
    )
  }

  while board.moves.size < budget and jobs.pop(is_sooner) is some(job) {
    invariant board.continues(old board, budget)

    if not attempt(edit board, job, budget) and job.detours <= max_counted_detours {
      jobs.push(Job { ..job, detours: job.detours + 1 }, is_sooner)
    }
  }
}

fn attempt(edit board: Board, job: Job, budget: Int) -> Bool {
  proved require board.is_all_open()
  claim board.continues(old board, budget)

  is_counted = job.detours <= max_counted_detours
  limit = if is_counted { min(board.moves.size + job.fewest + job.detours, budget) } else { budget }
  for depth in 0..=min(job.detours, max_depth) {
    invariant board.continues(old board, budget)

    reach = Reach.of(board, limit, depth) else break
    if evict.clear(edit board, job.host, reach) { return true }
  }

  false
}

// Lessens the overloads that can't be ended, starting with the worst host.
pub fn ease_hosts(edit board: Board, budget: Int) {
  proved require board.is_all_open()
  claim board.continues(old board, budget)

  var overloaded = List<(F64, Int)>()
  for host, state in board.hosts {
    if state.is_overloaded() { overloaded.push((Excess.of(board, host).total(), host)) }
  }

  overloaded.sort_by(((severity, _)) => -severity)
  for depth in 0..=1 {
    invariant board.continues(old board, budget)

    for (_, host) in overloaded {
      invariant board.continues(old board, budget)

      reach = Reach.of(board, budget, depth) else return
      board.set_closed(host, true)
      ease(edit board, host, reach)
      board.set_closed(host, false)
    }
  }
}

// Every machine that would help is offered a direct move, even once the reach is spent.
fn ease(edit board: Board, host: Int, reach: Reach) {
  claim board.continues(old board, reach.limit)

  var stuck = Set<Int>(), excess = Excess.of(board, host)
  while board.moves.size < reach.limit {
    invariant board.continues(old board, reach.limit) and excess.spares_pinned(board.fleet)

    before = board.moves.size
    leaving = cover.choose(excess.needs, excess.offers)
    if leaving.is_empty() { return }
    for machine in leaving {
      invariant board.continues(old board, reach.limit)

      if not evict.send_away(edit board, machine, reach) { stuck.add(machine) }
    }

    if board.moves.size > before { excess = Excess.of(board, host) }
    excess.rule_out(stuck)

    // Finding the rest out one choice at a time would be quadratic on a host with many machines.
    if reach.is_spent(board) {
      for offer in excess.offers {
        if board.best_host(offer.machine) is none { stuck.add(offer.machine) }
      }

      excess.rule_out(stuck)
    }
  }
}
