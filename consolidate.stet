// Empties hosts, by fitting their machines into the valleys of others that are in use.

import ./board { Board, stays_calm }
import ./drain { drain_hosts, is_relieved_and_drained }
import ./effort { Effort, Task }
import ./evict
import ./fleet { Fleet }
import ./plan {
  Goal, Move, after_moves, frees_a_host, has_no_overload, has_nothing_to_drain, is_alone, is_pinned,
  may_go, no_move_frees_a_host, only_consolidates,
}
import ./relief { relieve_hosts }
import ./score { Score }
import ./steps { Step }

// The budget is just used up, or else no move would free a host.
pub spec fn is_consolidated(fleet: Fleet, start: [Int], moves: [Move], budget: Int) -> Bool {
  moves.size == budget or no_move_frees_a_host(fleet, after_moves(start, moves))
}

// A fleet with no overload and nothing to drain gets no moves, unless consolidation is the goal.
pub spec fn respects_calm(fleet: Fleet, start: [Int], moves: [Move], goal: Goal) -> Bool {
  not has_no_overload(fleet, start)
    or not has_nothing_to_drain(fleet, start)
    or moves.is_empty()
    or (goal is :consolidate and only_consolidates(start, moves))
}

// Which hosts consolidation tries to empty first.
table Order       | task: Task {
  fewest_machines | :emptying
  smallest_hosts  | :filling
}

// Empties as many hosts as it can. A large host with few machines is quick to empty, but filling it
// may free more. So where the hosts differ in size, both orders are tried.
pub fn consolidate_hosts(edit board: Board, edit effort: Effort, budget: Int) {
  proved require board.is_all_open(),
    is_relieved_and_drained(board, budget),
    respects_calm(board.fleet, board.start, board.moves, :consolidate)
  claim board.is_set_up_like(old board) and is_relieved_and_drained(board, budget)
  claim is_consolidated(board.fleet, board.start, board.moves, budget)
  claim respects_calm(board.fleet, board.start, board.moves, :consolidate)

  if not has_mixed_sizes(board) {
    consolidate_in_order(edit board, edit effort, budget, :fewest_machines)
    return
  }

  var filled = copy board
  consolidate_in_order(edit board, edit effort, budget, :fewest_machines)
  consolidate_in_order(edit filled, edit effort, budget, :smallest_hosts)
  if Score.of(filled, :consolidate).beats(Score.of(board, :consolidate)) { board = filled }
}

// Empties hosts, each of which may give an overload or a drain the room that it lacked. This ends,
// since emptying a host adds neither to the total overload nor to a draining host.
fn consolidate_in_order(edit board: Board, edit effort: Effort, budget: Int, order: Order) {
  proved require board.is_all_open(),
    is_relieved_and_drained(board, budget),
    respects_calm(board.fleet, board.start, board.moves, :consolidate)
  claim board.is_set_up_like(old board) and is_relieved_and_drained(board, budget)
  claim is_consolidated(board.fleet, board.start, board.moves, budget)
  claim respects_calm(board.fleet, board.start, board.moves, :consolidate)

  while board.moves.size < budget {
    invariant respects_calm(board.fleet, board.start, board.moves, :consolidate)

    before = board.moves.size
    if order is :smallest_hosts { fill_larger_hosts(edit board, edit effort, budget) }
    if board.moves.size == before {
      empty_hosts(edit board, edit effort, order.task, :direct, budget)
    }

    if board.moves.size == before {
      empty_hosts(edit board, edit effort, order.task, :many_detours, budget)
    }

    if board.moves.size == before { return }
    prove respects_calm(board.fleet, board.start, board.moves, :consolidate)
    board.take_shortcuts()
    proof stays_calm(board)
    relieve_hosts(edit board, edit effort, budget)
    drain_hosts(edit board, edit effort, budget)
  }
}

// Tries the hosts with the fewest machines first. Each is emptied wholly or left as it is.
fn empty_hosts(edit board: Board, edit effort: Effort, task: Task, step: Step, budget: Int) {
  proved require board.is_all_open()
  claim board.extends(old board, budget) and board.is_all_open()
  claim consolidates(old board, board)
  claim if step is :direct
      and board.moves.size == old board.moves.size
      and board.moves.size < budget {
    no_move_frees_a_host(board.fleet, board.placement)
  }

  spec fleet = board.fleet
  spec placement = board.placement
  close_empty_hosts(edit board)
  candidates = list_candidates(board)
  for at, host in candidates {
    invariant board.extends(old board, budget)
    invariant if step is :direct
        and board.moves.size == old board.moves.size
        and board.moves.size < budget {
      (every each in placement { board.is_open(each) })
        and every done in candidates[..at] { takes_more_than_a_move(fleet, placement, done) }
    }

    invariant every each in 0..board.hosts.size {
      if board.is_open(each) { (old board.placement).has(each) }
    }

    _ = try_to_empty(edit board, edit effort, host, task, step, budget)
  }

  prove if step is :direct
      and board.moves.size == old board.moves.size
      and board.moves.size < budget {
    (every host in placement { takes_more_than_a_move(fleet, placement, host) })
      and no_move_frees_a_host(fleet, placement)
  }

  board.open_all()
}

// Tries the smallest hosts first, and only sends their machines to larger ones.
fn fill_larger_hosts(edit board: Board, edit effort: Effort, budget: Int) {
  proved require board.is_all_open()
  claim board.extends(old board, budget) and board.is_all_open()
  claim consolidates(old board, board)

  close_empty_hosts(edit board)
  var candidates = list_candidates(board)
  candidates.sort_by(host => size_of(board, host))
  var larger = hosts_in_use(board).sorted_by(host => -size_of(board, host))
  for host in candidates {
    invariant every each in 0..board.hosts.size {
      if board.is_open(each) { (old board.placement).has(each) }
    }

    // A host that's no larger than this one has to be closed, or it could take these machines and
    // then cost more moves to empty. The candidates only get larger, so none is opened again.
    while larger.last() is some(other) and size_of(board, other) <= size_of(board, host) {
      board.set_closed(other, true)
      _ = larger.pop()
    }

    if larger.is_empty() { break }

    // A failed attempt opens the host again, and it's too small for those that follow.
    if not try_to_empty(edit board, edit effort, host, :filling, :direct, budget) {
      board.set_closed(host, true)
    }
  }

  board.open_all()
}

fn has_mixed_sizes(board: Board) -> Bool {
  sizes = hosts_in_use(board).map(host => size_of(board, host))
  sizes.any(size => size != sizes[0])
}

fn size_of(board: Board, host: Int) -> F64 {
  board.weigh(board.fleet.hosts[host].cpu, board.fleet.hosts[host].memory)
}

fn hosts_in_use(board: Board) -> List<Int> { Set.of(board.placement).keys() }

// Keeps consolidation from starting to use an empty host.
fn close_empty_hosts(edit board: Board) {
  proved require board.is_all_open()
  claim board.extends(old board, 0) and board.moves == old board.moves
  claim every host in 0..board.hosts.size { board.is_open(host) == board.placement.has(host) }

  for host in 0..board.hosts.size {
    invariant every each in 0..board.hosts.size {
      board.is_open(each) == (each >= host or board.placement.has(each))
    }

    if board.hosts[host].residents.is_empty() { board.set_closed(host, true) }
  }
}

// The hosts that may be emptied, with the fewest machines first.
fn list_candidates(board: Board) -> List<Int> {
  claim every host in result { holds_no_pinned(board, host) and board.placement.has(host) }
  claim every host in board.placement {
    takes_more_than_a_move(board.fleet, board.placement, host) or result.has(host)
  }

  var candidates = List<Int>()
  for host, state in board.hosts {
    invariant every done in 0..host {
      takes_more_than_a_move(board.fleet, board.placement, done) or candidates.has(done)
    }

    if state.residents.is_empty() { continue }
    if state.residents.any(machine => board.fleet.machines[machine].is_pinned) { continue }
    prove board.placement[state.residents[0]] == host
    candidates.push(host)
  }

  candidates.sort_by(host => {
    residents = board.hosts[host].residents
    (residents.size, residents.sum(machine => board.bulk(machine)))
  })

  candidates
}

// No new move goes to a host that was empty, and there are none unless they free a host.
spec fn consolidates(before: Board, after: Board) -> Bool {
  (every at in before.moves.size..after.moves.size { before.placement.has(after.moves[at].to) })
    and (after.moves == before.moves or frees_a_host(before.placement, after.placement))
}

// If the host holds just one machine, that has no place on any open host.
spec fn is_last_machine_stuck(board: Board, host: Int) -> Bool {
  every machine, home in board.placement {
    if home == host and is_alone(board.placement, machine) { board.has_no_place_for(machine) }
  }
}

// If the host holds just one machine, that can't go to any other host in use.
spec fn takes_more_than_a_move(fleet: Fleet, placement: [Int], host: Int) -> Bool {
  every machine, home in placement {
    if home == host and is_alone(placement, machine) {
      every to in placement { not may_go(fleet, placement, machine, to) }
    }
  }
}

spec fn holds_no_pinned(board: Board, host: Int) -> Bool {
  every machine, home in board.start { home != host or not is_pinned(board.fleet, machine) }
}

// Empties a host and leaves it closed, or else makes no move and returns false.
fn try_to_empty(
  edit board: Board,
  edit effort: Effort,
  host: Int,
  task: Task,
  step: Step,
  budget: Int,
) -> Bool {
  proved require holds_no_pinned(board, host)
  claim board.extends(old board, budget)
  claim if result { not board.placement.has(host) } else { board.moves == old board.moves }

  claim if not result
      and board.moves.size < budget
      and (step is :direct or not (old effort).is_tired(task)) {
    is_last_machine_stuck(old board, host)
  }

  // Other closed hosts stay closed, and get nothing.
  claim every other in 0..board.hosts.size {
    other == host or board.is_open(other) == (old board).is_open(other)
  }

  claim every at in old board.moves.size..board.moves.size {
    (old board).is_open(board.moves[at].to)
  }

  claim every machine, home in board.placement {
    home == (old board.placement)[machine] or (old board).is_open(home)
  }

  effort.run_trial(task, trial => {
    reach = trial.begin_attempt(budget, step.depth) else return false
    start = board.moves.size
    leaving = board.hosts[host].residents.sorted_by(machine => -board.bulk(machine))
    if leaving.size > budget - start { return false }

    board.set_closed(host, true)
    if evict.send_all_away(edit board, edit trial, leaving, reach) { return true }

    board.undo_to(start)
    board.set_closed(host, false)
    false
  })
}
