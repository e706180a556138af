// Empties hosts, by fitting their machines into the valleys of others that are in use.

import ./board { Board }
import ./evict { Reach }

// Later hosts are fuller, so after this many failures in a row they aren't worth trying.
const max_failures = 50

// Tries the hosts with the fewest machines first. Each is emptied wholly or left as it is.
pub fn empty_hosts(edit board: Board, budget: Int, depth: Int) {
  var candidates = List<Int>()
  for host in 0..board.hosts.size {
    residents = board.hosts[host].residents
    if residents.is_empty() {
      board.set_closed(host, true)
    } else if not residents.any(machine => board.fleet.machines[machine].is_pinned) {
      candidates.push(host)
    }
  }

  candidates.sort_by(host => {
    residents = board.hosts[host].residents
    (residents.size, residents.sum(machine => board.bulk(machine)))
  })

  var failures = 0
  for host in candidates {
    reach = Reach.of(board, budget, depth) else break
    failures = if try_to_empty(edit board, host, reach) { 0 } else { failures + 1 }
    if failures == max_failures { break }
  }

  for host in 0..board.hosts.size { board.set_closed(host, false) }
}

// A host that has been emptied is left closed.
fn try_to_empty(edit board: Board, host: Int, reach: Reach) -> Bool {
  start = board.moves.size
  leaving = board.hosts[host].residents.sorted_by(machine => -board.bulk(machine))
  if leaving.size > reach.limit - start { return false }

  board.set_closed(host, true)
  if leaving.all(machine => evict.send_away(edit board, machine, reach)) { return true }

  board.undo_to(start)
  board.set_closed(host, false)
  false
}
