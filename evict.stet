// Gets machines off a host. If one fits nowhere, others are moved out of its way first, and then
// others out of theirs. Room is always made before it's used, so every move is allowed in its turn.
// A machine that has moved may be moved again, which is how two of them swap by way of a third
// host.

import ./board { Board }
import ./cover
import ./effort { Reach, Trial, breadth }
import ./excess { Excess }
import ./plan { is_pinned, may_go }
import ./prospects { is_jammed, nearest_hosts, needs_more_moves }

// Ends all of a host's overloads, or else changes nothing and returns false.
pub fn clear(edit board: Board, edit trial: Trial, host: Int, reach: Reach) -> Bool {
  proved require board.is_all_open()
  claim board.continues(old board, reach.limit)

  board.set_closed(host, true)
  var is_clear = shed(edit board, edit trial, Excess.of(board, host), reach)

  // On a crowded host, patience can run out before the machines that could leave have been tried.
  if not is_clear and reach.depth == 0 and trial.is_out_of_patience() {
    var excess = Excess.of(board, host)
    excess.rule_out(excess.stuck_machines(board))
    trial.restart_attempt()
    is_clear = shed(edit board, edit trial, excess, reach)
  }

  board.set_closed(host, false)
  is_clear
}

// Sends away enough machines to meet a closed host's needs, or else changes nothing.
fn shed(edit board: Board, edit trial: Trial, take excess: Excess, reach: Reach) -> Bool {
  proved require excess.spares_pinned(board.fleet)
  claim board.continues(old board, reach.limit)
  claim result or board.moves == old board.moves

  start = board.moves.size
  while cover.can_cover(excess.needs, excess.offers) {
    leaving = cover.choose(excess.needs, excess.offers)
    if leaving.size > reach.limit - start { break }

    var stuck = Set<Int>()
    for at, machine in leaving {
      invariant board.continues(old board, reach.limit)

      // A move is set aside for each machine that has yet to leave.
      limit = reach.limit - (leaving.size - 1 - at)
      if not send_away(edit board, edit trial, machine, Reach { ..reach, limit }) {
        stuck.add(machine)
      }
    }

    if stuck.is_empty() { return true }
    board.undo_to(start)
    trial.note_failed_choice(excess.offers.size)
    if trial.is_out_of_patience() { break }
    excess.rule_out(stuck)
  }

  false
}

// The machine is on none of the hosts that are being cleared.
spec fn has_left(board: Board, machine: Int) -> Bool {
  0 <= machine < board.placement.size and board.is_open(board.placement[machine])
}

// Moves a machine off its closed or draining host, or else changes nothing and returns false.
pub fn send_away(edit board: Board, edit trial: Trial, machine: Int, reach: Reach) -> Bool {
  proved require not is_pinned(board.fleet, machine)
  claim board.continues(old board, reach.limit)
  claim result or board.moves == old board.moves
  claim if result {
    has_left(board, machine) and board.moves.size > old board.moves.size
  }

  claim result or board.moves.size >= reach.limit or (old board).has_no_place_for(machine)

  if board.moves.size >= reach.limit { return false }
  if board.best_host(machine) is some(host) {
    board.move(machine, host)
    return true
  }

  trial.note_dead_end()
  board.note_stuck(machine)
  if reach.depth == 0 or reach.limit - board.moves.size < 2 or trial.is_out_of_patience() {
    return false
  }

  displace_others(edit board, edit trial, machine, reach)
}

// Makes room for a machine and moves it there, or else changes nothing and returns false. A host
// that turns out to be jammed gives its place among the likeliest to another.
fn displace_others(edit board: Board, edit trial: Trial, machine: Int, reach: Reach) -> Bool {
  proved require board.moves.size < reach.limit
  claim board.continues(old board, reach.limit)
  claim result or board.moves == old board.moves
  claim if result {
    has_left(board, machine) and board.moves.size > old board.moves.size
  }

  loop {
    invariant board.is_set_up_like(old board) and board.moves == old board.moves

    var has_found_jam = false
    for host in nearest_hosts(board, machine, breadth, reach.depth) {
      (before, was_jammed) = (trial.dead_ends, is_jammed(board, host, machine, reach.depth))
      if make_room(edit board, edit trial, host, machine, reach) {
        board.move(machine, host)
        board.note_settled(machine)
        return true
      }

      trial.note_dead_end()
      if not was_jammed and is_jammed(board, host, machine, reach.depth) {
        trial.excuse_since(before)
        has_found_jam = true
      }

      if trial.is_out_of_patience() or trial.is_out_of_allowance() { return false }
    }

    if not has_found_jam { return false }
  }
}

// Stops at the first machine that can't leave, and returns false without taking any move back.
pub fn send_all_away(edit board: Board, edit trial: Trial, machines: [Int], reach: Reach) -> Bool {
  proved require every machine in machines { not is_pinned(board.fleet, machine) }
  claim board.continues(old board, reach.limit)
  claim if result {
    every machine in machines { has_left(board, machine) }
  }

  claim if not result and machines.size == 1 and old board.moves.size < reach.limit {
    (old board).has_no_place_for(machines[0])
  }

  for at, machine in machines {
    invariant if at == 0 { board.moves == old board.moves }

    if not send_away(edit board, edit trial, machine, reach) { return false }
  }

  true
}

// Sends away whatever keeps a host from taking a guest, or else changes nothing and returns false.
// The reach is the guest's, and one move of it is left for the guest to make.
fn make_room(edit board: Board, edit trial: Trial, host: Int, guest: Int, reach: Reach) -> Bool {
  proved require board.is_open(host)
  claim board.continues(old board, reach.limit - 1)
  claim if result {
    may_go(board.fleet, board.placement, guest, host)
  } else {
    board.moves == old board.moves
  }

  inner = Reach { ..reach, limit: reach.limit - 1, depth: reach.depth - 1 }
  rivals = board.rivals_on(host, guest)
  if rivals.any(rival => board.fleet.machines[rival].is_pinned) { return false }
  if needs_more_moves(board, host, guest, inner.limit - board.moves.size) { return false }

  start = board.moves.size
  board.set_closed(host, true)

  // The machines to shed are chosen by code that isn't proved, so the board has the last word.
  has_room = send_all_away(edit board, edit trial, rivals, inner)
    and shed(edit board, edit trial, excess_for(board, host, guest, reach.depth), inner)
    and board.allows(guest, host)
  board.set_closed(host, false)
  if not has_room { board.undo_to(start) }
  has_room
}

// What a host has to shed for a guest. Known obstacles are only tried if the others aren't enough.
fn excess_for(board: Board, host: Int, guest: Int, depth: Int) -> Excess {
  claim result.spares_pinned(board.fleet)

  var excess = Excess.of(board, host, guest)
  if not is_jammed(board, host, guest, depth) {
    excess.rule_out(board.jams.obstacles(depth).machines)
  }

  excess
}
