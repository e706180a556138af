// Empties hosts, by fitting their machines into the valleys of others that are in use.

import ./board { Board }
import ./evict { Reach }
import ./fleet { Fleet }
import ./plan { frees_a_host, is_alone, is_pinned, may_go, no_move_frees_a_host }
import ./stamina { Task }

// Tries the hosts with the fewest machines first. Each is emptied wholly or left as it is.
pub fn empty_hosts(edit board: Board, task: Task, budget: Int, depth: Int) {
  proved require board.is_all_open()
  claim board.extends(old board, budget) and board.is_all_open()
  claim consolidates(old board, board)
  claim if depth == 0 and board.moves.size == old board.moves.size and board.moves.size < budget {
    no_move_frees_a_host(board.fleet, board.placement)
  }

  spec fleet = board.fleet
  spec placement = board.placement
  candidates = list_candidates(edit board)
  for at, host in candidates {
    invariant board.extends(old board, budget)
    invariant if board.moves.size == old board.moves.size and board.moves.size < budget {
      (every each in placement { board.is_open(each) })
        and every done in candidates[..at] { takes_more_than_a_move(fleet, placement, done) }
    }

    invariant every each in 0..board.hosts.size {
      if board.is_open(each) { (old board.placement).has(each) }
    }

    reach = Reach.of(board, task, budget, depth) else break
    dead_ends = board.dead_ends
    if not try_to_empty(edit board, host, reach) and depth > 0 {
      board.stamina.waste(task, board.dead_ends - dead_ends)
    }
  }

  prove if depth == 0 and board.moves.size == old board.moves.size and board.moves.size < budget {
    (every host in placement { takes_more_than_a_move(fleet, placement, host) })
      and no_move_frees_a_host(fleet, placement)
  }

  board.open_all()
}

// Tries the smallest hosts first, and only sends their machines to larger ones.
pub fn fill_larger_hosts(edit board: Board, budget: Int) {
  proved require board.is_all_open()
  claim board.extends(old board, budget) and board.is_all_open()
  claim consolidates(old board, board)

  var candidates = list_candidates(edit board)
  candidates.sort_by(host => size_of(board, host))
  var larger = hosts_in_use(board).sorted_by(host => -size_of(board, host))
  for host in candidates {
    invariant every each in 0..board.hosts.size {
      if board.is_open(each) { (old board.placement).has(each) }
    }

    while larger.last() is some(other) and size_of(board, other) <= size_of(board, host) {
      board.set_closed(other, true)
      _ = larger.pop()
    }

    if larger.is_empty() { break }
    reach = Reach.of(board, :filling, budget, depth: 0) else break
    if not try_to_empty(edit board, host, reach) { board.set_closed(host, true) }
  }

  board.open_all()
}

pub fn has_mixed_sizes(board: Board) -> Bool {
  sizes = hosts_in_use(board).map(host => size_of(board, host))
  sizes.any(size => size != sizes[0])
}

fn size_of(board: Board, host: Int) -> F64 {
  board.weigh(board.fleet.hosts[host].cpu, board.fleet.hosts[host].memory)
}

fn hosts_in_use(board: Board) -> List<Int> { Set.of(board.placement).keys() }

// Closes the empty hosts, and returns those that may be emptied, with the fewest machines first.
fn list_candidates(edit board: Board) -> List<Int> {
  proved require board.is_all_open()
  claim board.extends(old board, 0) and board.moves == old board.moves
  claim every host in 0..board.hosts.size { board.is_open(host) == board.placement.has(host) }
  claim every host in result { holds_no_pinned(board, host) and board.placement.has(host) }
  claim every host in board.placement {
    takes_more_than_a_move(board.fleet, board.placement, host) or result.has(host)
  }

  spec fleet = board.fleet
  spec placement = board.placement
  var candidates = List<Int>()
  for host in 0..board.hosts.size {
    invariant every each in placement { board.is_open(each) }
    invariant every done in 0..host {
      takes_more_than_a_move(fleet, placement, done) or candidates.has(done)
    }

    residents = board.hosts[host].residents
    if residents.is_empty() {
      board.set_closed(host, true)
    } else if not residents.any(machine => board.fleet.machines[machine].is_pinned) {
      prove board.placement[residents[0]] == host
      candidates.push(host)
    }
  }

  candidates.sort_by(host => {
    residents = board.hosts[host].residents
    (residents.size, residents.sum(machine => board.bulk(machine)))
  })

  candidates
}

// No new move goes to a host that was empty, and there are none unless they free a host.
spec fn consolidates(before: Board, after: Board) -> Bool {
  (every at in before.moves.size..after.moves.size { before.placement.has(after.moves[at].to) })
    and (after.moves == before.moves or frees_a_host(before.placement, after.placement))
}

// If the host holds just one machine, that has no place on any open host.
spec fn is_last_machine_stuck(board: Board, host: Int) -> Bool {
  every machine, home in board.placement {
    if home == host and is_alone(board.placement, machine) { board.has_no_place_for(machine) }
  }
}

// If the host holds just one machine, that can't go to any other host in use.
spec fn takes_more_than_a_move(fleet: Fleet, placement: [Int], host: Int) -> Bool {
  every machine, home in placement {
    if home == host and is_alone(placement, machine) {
      every to in placement { not may_go(fleet, placement, machine, to) }
    }
  }
}

spec fn holds_no_pinned(board: Board, host: Int) -> Bool {
  every machine, home in board.start { home != host or not is_pinned(board.fleet, machine) }
}

// A host that has been emptied is left closed.
fn try_to_empty(edit board: Board, host: Int, reach: Reach) -> Bool {
  proved require holds_no_pinned(board, host)
  claim board.extends(old board, reach.limit)
  claim if result { not board.placement.has(host) } else { board.moves == old board.moves }

  claim if not result and board.moves.size < reach.limit { is_last_machine_stuck(old board, host) }

  // Other closed hosts stay closed, and get nothing.
  claim every other in 0..board.hosts.size {
    other == host or board.is_open(other) == (old board).is_open(other)
  }

  claim every at in old board.moves.size..board.moves.size {
    (old board).is_open(board.moves[at].to)
  }

  claim every machine, home in board.placement {
    home == (old board.placement)[machine] or (old board).is_open(home)
  }

  start = board.moves.size
  leaving = board.hosts[host].residents.sorted_by(machine => -board.bulk(machine))
  if leaving.size > reach.limit - start { return false }

  board.set_closed(host, true)
  if evict.send_all_away(edit board, leaving, reach) { return true }

  board.undo_to(start)
  board.set_closed(host, false)
  false
}
