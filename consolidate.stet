// Empties hosts, by fitting their machines into the valleys of others that are in use.

import ./board { Board }
import ./evict { Reach }
import ./plan { is_pinned }

// Later hosts are fuller, so after this many failures in a row they aren't worth trying.
const max_failures = 50

// Tries the hosts with the fewest machines first. Each is emptied wholly or left as it is.
pub fn empty_hosts(edit board: Board, budget: Int, depth: Int) {
  claim board.extends(old board, budget) and board.is_all_open()

  var candidates = List<Int>()
  for host in 0..board.hosts.size {
    invariant board.extends(old board, 0)
    invariant every candidate in candidates { holds_no_pinned(board, candidate) }

    residents = board.hosts[host].residents
    if residents.is_empty() {
      board.set_closed(host, true)
    } else if not residents.any(machine => board.fleet.machines[machine].is_pinned) {
      candidates.push(host)
    }
  }

  candidates.sort_by(host => {
    residents = board.hosts[host].residents
    (residents.size, residents.sum(machine => board.bulk(machine)))
  })

  var failures = 0
  for host in candidates {
    invariant board.extends(old board, budget)

    reach = Reach.of(board, budget, depth) else break
    failures = if try_to_empty(edit board, host, reach) { 0 } else { failures + 1 }
    if failures == max_failures { break }
  }

  for host in 0..board.hosts.size {
    invariant board.extends(old board, budget) and every done in 0..host { board.is_open(done) }

    board.set_closed(host, false)
  }
}

spec fn holds_no_pinned(board: Board, host: Int) -> Bool {
  every machine, home in board.start { home != host or not is_pinned(board.fleet, machine) }
}

// A host that has been emptied is left closed.
fn try_to_empty(edit board: Board, host: Int, reach: Reach) -> Bool {
  proved require holds_no_pinned(board, host)
  claim board.extends(old board, reach.limit)

  start = board.moves.size
  leaving = board.hosts[host].residents.sorted_by(machine => -board.bulk(machine))
  if leaving.size > reach.limit - start { return false }

  board.set_closed(host, true)
  if evict.send_all_away(edit board, leaving, reach) { return true }

  board.undo_to(start)
  board.set_closed(host, false)
  false
}
