// Gets machines off a host. If one fits nowhere, others are moved out of its way first, and then
// others out of theirs. Room is always made before it's used, so every move is allowed in its turn.
// A machine that has moved may be moved again, which is how two of them swap by way of a third
// host.

import ./board { Board }
import ./cover
import ./excess { Excess }

// How many hosts are considered for making room.
const breadth = 12

// How many dead ends one attempt may meet. This keeps a hopeless fleet from taking hours.
pub const full_patience = 200

pub data Reach {
  // The most moves that the board may have afterward.
  limit: Int,
  // How many times over a machine may displace others. With 0 it only goes where there's room.
  depth: Int,
}

// Ends all of a host's overloads, or else changes nothing and returns false.
pub fn clear(edit board: Board, host: Int, reach: Reach) -> Bool {
  var patience = full_patience
  board.set_closed(host, true)
  is_clear = shed(edit board, Excess.of(board, host), reach, edit patience)
  board.set_closed(host, false)
  is_clear
}

// Sends away enough machines to meet a closed host's needs, or else changes nothing.
fn shed(edit board: Board, take excess: Excess, reach: Reach, edit patience: Int) -> Bool {
  start = board.moves.size
  while cover.can_cover(excess.needs, excess.offers) {
    leaving = cover.choose(excess.needs, excess.offers)
    if leaving.size > reach.limit - start { break }

    var stuck = Set<Int>()
    for at, machine in leaving {
      // A move is set aside for each machine that has yet to leave.
      limit = reach.limit - (leaving.size - 1 - at)
      if not send_away(edit board, machine, Reach { ..reach, limit }, edit patience) {
        stuck.add(machine)
      }
    }

    if stuck.is_empty() { return true }
    board.undo_to(start)
    if patience <= 0 { break }
    excess.rule_out(stuck)
  }

  false
}

// Moves a machine off its host, which has to be closed, or else changes nothing and returns false.
pub fn send_away(edit board: Board, machine: Int, reach: Reach, edit patience: Int) -> Bool {
  if board.moves.size >= reach.limit { return false }
  if board.best_host(machine) is some(host) {
    board.move(machine, host)
    return true
  }

  patience -= 1
  if reach.depth == 0 or reach.limit - board.moves.size < 2 or patience <= 0 { return false }
  for host in board.nearest_hosts(machine, breadth) {
    inner = Reach { limit: reach.limit - 1, depth: reach.depth - 1 }
    if make_room(edit board, host, machine, inner, edit patience) {
      board.move(machine, host)
      return true
    }

    patience -= 1
    if patience <= 0 { break }
  }

  false
}

// Sends away whatever keeps a host from taking a guest, or else changes nothing and returns false.
fn make_room(edit board: Board, host: Int, guest: Int, reach: Reach, edit patience: Int) -> Bool {
  rivals = board.rivals_on(host, guest)
  if rivals.any(rival => board.fleet.machines[rival].is_pinned) { return false }

  start = board.moves.size
  board.set_closed(host, true)
  has_room = rivals.all(rival => send_away(edit board, rival, reach, edit patience))
    and shed(edit board, Excess.of(board, host, guest), reach, edit patience)
  board.set_closed(host, false)
  if not has_room { board.undo_to(start) }
  has_room
}
