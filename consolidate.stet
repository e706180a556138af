// Empties hosts, by fitting their machines into the valleys of others that are in use.

import ./board { Board }
import ./evict { Reach }
import ./plan { frees_a_host, is_pinned }

// Later hosts are fuller, so after this many failures in a row they aren't worth trying.
const max_failures = 50

// Tries the hosts with the fewest machines first. Each is emptied wholly or left as it is.
pub fn empty_hosts(edit board: Board, budget: Int, depth: Int) {
  claim board.extends(old board, budget) and board.is_all_open()
  claim consolidates(old board, board)

  var candidates = List<Int>()
  for host in 0..board.hosts.size {
    invariant every candidate in candidates {
      holds_no_pinned(board, candidate) and board.placement.has(candidate)
    }

    residents = board.hosts[host].residents
    if residents.is_empty() {
      board.set_closed(host, true)
    } else if not residents.any(machine => board.fleet.machines[machine].is_pinned) {
      prove board.placement[residents[0]] == host
      candidates.push(host)
    }
  }

  candidates.sort_by(host => {
    residents = board.hosts[host].residents
    (residents.size, residents.sum(machine => board.bulk(machine)))
  })

  var failures = 0
  for host in candidates {
    invariant every each in 0..board.hosts.size {
      if board.is_open(each) { (old board.placement).has(each) }
    }

    reach = Reach.of(board, budget, depth) else break
    failures = if try_to_empty(edit board, host, reach) { 0 } else { failures + 1 }
    if failures == max_failures { break }
  }

  for host in 0..board.hosts.size {
    invariant board.extends(old board, budget) and every done in 0..host { board.is_open(done) }

    board.set_closed(host, false)
  }
}

// No new move goes to a host that was empty, and there are none unless they free a host.
spec fn consolidates(before: Board, after: Board) -> Bool {
  (every at in before.moves.size..after.moves.size { before.placement.has(after.moves[at].to) })
    and (after.moves == before.moves or frees_a_host(before.placement, after.placement))
}

spec fn holds_no_pinned(board: Board, host: Int) -> Bool {
  every machine, home in board.start { home != host or not is_pinned(board.fleet, machine) }
}

// A host that has been emptied is left closed.
fn try_to_empty(edit board: Board, host: Int, reach: Reach) -> Bool {
  proved require holds_no_pinned(board, host)
  claim board.extends(old board, reach.limit)
  claim if result { not board.placement.has(host) } else { board.moves == old board.moves }

  // Other closed hosts stay closed, and get nothing.
  claim every other in 0..board.hosts.size {
    other == host or board.is_open(other) == (old board).is_open(other)
  }

  claim every at in old board.moves.size..board.moves.size {
    (old board).is_open(board.moves[at].to)
  }

  claim every machine, home in board.placement {
    home == (old board.placement)[machine] or (old board).is_open(home)
  }

  start = board.moves.size
  leaving = board.hosts[host].residents.sorted_by(machine => -board.bulk(machine))
  if leaving.size > reach.limit - start { return false }

  board.set_closed(host, true)
  if evict.send_all_away(edit board, leaving, reach) { return true }

  board.undo_to(start)
  board.set_closed(host, false)
  false
}
