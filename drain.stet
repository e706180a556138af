// Moves machines off the draining hosts, and lists those that are empty.

import ./board { Board }
import ./evict { Reach }
import ./fleet { Fleet, is_well_formed }
import ./plan { is_pinned, lists_drained }

// The ways to send one machine away, from the cheapest. They go as deep as relief does.
table Effort   | max_moves: Int? | depth: Int {
  direct       | 1               | 0
  one_detour   | 2               | 1
  two_detours  | 3               | 2
  many_detours | none            | 1
  deep_detours | none            | 2
}

pub fn empty_hosts(edit board: Board, budget: Int) {
  var leaving = List<Int>()
  for host, has in board.fleet.hosts {
    if has.is_draining { leaving.append(movable_machines(board, host)) }
  }

  send_some_away(edit board, leaving, budget)
}

// The host's machines that aren't pinned, starting with the hardest to place.
fn movable_machines(board: Board, host: Int) -> List<Int> {
  board.hosts[host].residents
    .filter(machine => not board.fleet.machines[machine].is_pinned)
    .sorted_by(machine => -board.bulk(machine))
}

// Sends away as many of the machines as it can, starting with those that take the least effort.
fn send_some_away(edit board: Board, take machines: List<Int>, budget: Int) {
  proved require every machine in machines { not is_pinned(board.fleet, machine) }

  for effort in Effort.all {
    var stuck = List<Int>()
    for machine in machines {
      if not attempt(edit board, machine, effort, budget) { stuck.push(machine) }
    }

    machines = stuck
  }
}

// Moves a machine off its draining host, or else changes nothing and returns false.
fn attempt(edit board: Board, machine: Int, effort: Effort, budget: Int) -> Bool {
  proved require not is_pinned(board.fleet, machine)

  limit = if effort.max_moves is some(most) { min(board.moves.size + most, budget) } else { budget }
  reach = Reach.of(board, limit, effort.depth) else return false
  evict.send_away(edit board, machine, reach)
}

// The controller powers these hosts off, so this reads the placement and not the search's board.
pub fn find_drained(fleet: Fleet, placement: [Int]) -> List<Int> {
  proved require is_well_formed(fleet, placement)
  claim lists_drained(fleet, placement, result)

  var is_used = List.filled(fleet.hosts.size, false), drained = List<Int>()
  for host in placement { is_used[host] = true }
  for host, has in fleet.hosts {
    if has.is_draining and not is_used[host] { drained.push(host) }
  }

  drained
}
