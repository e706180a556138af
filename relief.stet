// Moves machines off overloaded hosts. Each `limit` here is the most moves that the board may have
// afterward.

import ./board { Board }
import ./cover
import ./excess { Excess }

// Clears as many hosts as it can, starting with those that take the fewest moves.
pub fn clear_hosts(edit board: Board, limit: Int) {
  var jobs = List<Job>()
  for host, state in board.hosts {
    if not state.is_overloaded() { continue }
    excess = Excess.of(board, host)
    jobs.push(Job {
      host,
      fewest: cover.choose(excess.needs, excess.offers).size,
      severity: excess.total(),
    })
  }

  jobs.sort_with(is_sooner)
  for job in jobs { _ = clear(edit board, job.host, limit) }
}

// An overloaded host, and the moves that it would take if there were room everywhere.
type Job { host: Int, fewest: Int, severity: F64 }

fn is_sooner(a: Job, b: Job) -> Bool {
  if a.fewest != b.fewest { a.fewest < b.fewest } else { a.severity > b.severity }
}

// Ends all of a host's overloads, or else changes nothing and returns false.
fn clear(edit board: Board, host: Int, limit: Int) -> Bool {
  start = board.moves.size
  var excess = Excess.of(board, host)
  while cover.can_cover(excess.needs, excess.offers) {
    leaving = cover.choose(excess.needs, excess.offers)
    if leaving.size > limit - start { break }

    var stuck = Set<Int>()
    for machine in leaving {
      if not send_away(edit board, machine) { stuck.add(machine) }
    }

    if stuck.is_empty() { return true }
    board.undo_to(start)
    excess.rule_out(stuck)
  }

  false
}

// Lessens the overloads that can't be ended, starting with the worst host.
pub fn ease_hosts(edit board: Board, limit: Int) {
  var overloaded = List<(F64, Int)>()
  for host, state in board.hosts {
    if state.is_overloaded() { overloaded.push((Excess.of(board, host).total(), host)) }
  }

  overloaded.sort_by(((severity, _)) => -severity)
  for (_, host) in overloaded { ease(edit board, host, limit) }
}

fn ease(edit board: Board, host: Int, limit: Int) {
  var stuck = Set<Int>()
  while board.moves.size < limit {
    var excess = Excess.of(board, host)
    excess.rule_out(stuck)
    leaving = cover.choose(excess.needs, excess.offers)
    if leaving.is_empty() { return }
    for machine in leaving {
      if board.moves.size == limit { return }
      if not send_away(edit board, machine) { stuck.add(machine) }
    }
  }
}

fn send_away(edit board: Board, machine: Int) -> Bool {
  board.move(machine, board.best_host(machine) else return false)
  true
}
