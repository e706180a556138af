// Moves machines off the draining hosts, and lists those that are empty.

import ./board { Board, stays_calm }
import ./effort { Effort, Task, Trial, max_drain_failures }
import ./evict
import ./fleet { Fleet, is_well_formed }
import ./plan { has_nothing_to_drain, is_draining, is_pinned, lists_drained, no_move_drains }
import ./relief { is_relieved, relieve_hosts }
import ./steps { Step }

// What each step counts as, on a host that isn't being emptied whole.
table partial_task(step: Step) -> Task {
  :direct or :one_detour or :two_detours => :quick_drain
  :many_detours                          => :partial_drain
  :deep_detours                          => :deep_drain
}

// The budget is just used up, or else no move would lessen an overload or take a machine off a
// draining host.
pub spec fn is_relieved_and_drained(board: Board, budget: Int) -> Bool {
  is_relieved(board, budget)
    and (board.moves.size == budget or no_move_drains(board.fleet, board.placement))
}

// Empties the draining hosts. Making room for their machines may also make some for an overload.
// This ends, since each round takes a machine off a draining host, and none ever goes to one.
pub fn drain_hosts(edit board: Board, edit effort: Effort, budget: Int) {
  proved require board.is_all_open(), is_relieved(board, budget)
  claim board.is_set_up_like(old board) and is_relieved_and_drained(board, budget)
  claim if has_nothing_to_drain(board.fleet, board.start) { board.moves == old board.moves }

  while board.moves.size < budget {
    invariant board.is_set_up_like(old board) and is_relieved(board, budget)

    proof stays_calm(board)
    before = board.moves.size
    drain_quickest_first(edit board, edit effort, budget)
    if board.moves.size == before { return }
    board.take_shortcuts()
    relieve_hosts(edit board, edit effort, budget)
  }
}

// A draining host that's waiting for its turn. It's taken to need one move for each machine, until
// a trial shows that room has to be made too.
type Job { host: Int, moves: Int, handicap: F64 }

fn is_sooner(a: Job, b: Job) -> Bool {
  if a.moves != b.moves { return a.moves < b.moves }
  if a.handicap != b.handicap { a.handicap < b.handicap } else { a.host < b.host }
}

// Starts with the hosts that take the fewest moves to empty, and ends with those that can't be.
fn drain_quickest_first(edit board: Board, edit effort: Effort, budget: Int) {
  proved require board.is_all_open()
  claim board.continues(old board, budget)
  claim if is_stalled(old board, board, budget) { no_move_drains(board.fleet, board.placement) }
  claim if has_nothing_to_drain(board.fleet, old board.placement) { board.moves == old board.moves }

  spec fleet = board.fleet
  spec placement = board.placement
  var jobs = Heap<Job>(), leftovers = List<Int>()
  for host, state in board.hosts {
    invariant every home in placement {
      if home < host and is_draining(fleet, home) {
        any job in jobs.items() { job.host == home }
      }
    }

    if board.fleet.hosts[host].is_draining and not state.residents.is_empty() {
      jobs.push(Job { host, moves: state.residents.size, handicap: state.handicap }, is_sooner)
    }
  }

  while board.moves.size < budget and jobs.pop(is_sooner) is some(job) {
    invariant board.continues(old board, budget)
    invariant every each in jobs.items() { is_draining(fleet, each.host) }
    invariant if has_nothing_to_drain(fleet, placement) {
      board.moves == old board.moves and leftovers.is_empty()
    }

    invariant if is_stalled(old board, board, budget) {
      overlooks_none(old board, jobs.items(), leftovers)
    }

    leaving = movable_machines(board, job.host)
    has_pinned = leaving.size < board.hosts[job.host].residents.size
    if has_pinned {
      leftovers.append(leaving)
      continue
    }

    // A job only goes back with more moves than it had, so this ends.
    next_moves = jobs.peek().map(next => next.moves)
    match drain_wholly(edit board, edit effort, leaving, next_moves, budget) {
      :drained => {}
      :postponed(moves) => jobs.push(Job { ..job, moves }, is_sooner)
      :over_budget => drain_partly(edit board, edit effort, leaving, budget)
      :stuck => leftovers.append(leaving)
    }
  }

  drain_partly(edit board, edit effort, leftovers, budget)
}

// No move has been made, though the budget allows one.
spec fn is_stalled(before: Board, after: Board, budget: Int) -> Bool {
  after.moves.size == before.moves.size and after.moves.size < budget
}

// Each machine that should leave is still to be tried, or else has nowhere to go.
spec fn overlooks_none(board: Board, jobs: [Job], leftovers: [Int]) -> Bool {
  every machine, host in board.placement {
    if is_draining(board.fleet, host) and not is_pinned(board.fleet, machine) {
      board.has_no_place_for(machine)
        or leftovers.has(machine)
        or any job in jobs { job.host == host }
    }
  }
}

// The host's machines that aren't pinned, starting with the hardest to place.
fn movable_machines(board: Board, host: Int) -> List<Int> {
  claim every machine: Int {
    result.has(machine)
      == (board.placement.get(machine) == some(host) and not is_pinned(board.fleet, machine))
  }

  board.hosts[host].residents
    .filter(machine => not board.fleet.machines[machine].is_pinned)
    .sorted_by(machine => -board.bulk(machine))
}

type Outcome =
  | drained
  // It would take this many moves, and another host may take fewer.
  | postponed(Int)
  | over_budget
  | stuck

// Sends all of a host's machines away, or else changes nothing and says why. `next_moves` is what
// the next host in line is thought to take.
fn drain_wholly(
  edit board: Board,
  edit effort: Effort,
  machines: [Int],
  next_moves: Int?,
  budget: Int,
) -> Outcome {
  proved require every machine in machines { not is_pinned(board.fleet, machine) }
  claim board.continues(old board, budget)
  claim if result is :drained and not machines.is_empty() {
    board.moves.size > old board.moves.size
  } else {
    board.moves == old board.moves
  }

  start = board.moves.size
  may_postpone = not effort.is_tired(:quick_drain)
  var outcome = Outcome.stuck
  is_kept = effort.run_trial(:whole_drain, trial => {
    if not drain_all(edit board, edit trial, machines) { return false }
    moves = board.moves.size - start
    if may_postpone and next_moves is some(fewer) and fewer < moves {
      trial.charge_to(:quick_drain)
      outcome = :postponed(moves)
    } else {
      outcome = if board.moves.size > budget { :over_budget } else { :drained }
    }

    outcome is :drained
  })

  if not is_kept { board.undo_to(start) }
  outcome
}

// Sends all of the machines away, or else changes nothing and returns false. It ignores the budget,
// so that a host that only lacks budget can be told from one that can't be emptied.
fn drain_all(edit board: Board, edit trial: Trial, machines: [Int]) -> Bool {
  proved require every machine in machines { not is_pinned(board.fleet, machine) }
  claim board.continues(old board, Int.max_value())
  claim if result and not machines.is_empty() {
    board.moves.size > old board.moves.size
  } else {
    board.moves == old board.moves
  }

  start = board.moves.size
  for machine in machines {
    if not try_each_step(edit board, edit trial, machine) {
      board.undo_to(start)
      return false
    }
  }

  true
}

// Moves a machine by the first step that works, or else changes nothing and returns false.
fn try_each_step(edit board: Board, edit trial: Trial, machine: Int) -> Bool {
  proved require not is_pinned(board.fleet, machine)
  claim board.continues(old board, Int.max_value())
  claim result == (board.moves.size > old board.moves.size)

  for step in Step.all {
    if attempt(edit board, edit trial, machine, step, Int.max_value()) { return true }
  }

  false
}

// Sends away as many of the machines as it can, starting with those that take the cheapest step.
fn drain_partly(edit board: Board, edit effort: Effort, take machines: List<Int>, budget: Int) {
  proved require every machine in machines { not is_pinned(board.fleet, machine) }
  claim board.continues(old board, budget)
  claim if (old machines).is_empty() { board.moves == old board.moves }
  claim if is_stalled(old board, board, budget) { are_stuck(old board, old machines) }

  for round, step in Step.all {
    invariant board.continues(old board, budget)
    invariant every machine in machines { not is_pinned(board.fleet, machine) }
    invariant if (old machines).is_empty() {
      machines.is_empty() and board.moves == old board.moves
    }

    invariant if round == 0 { machines == old machines }
    invariant if round > 0 and is_stalled(old board, board, budget) {
      are_stuck(old board, old machines)
    }

    var stuck = List<Int>(), failures = Map<Int, Int>()
    for at, machine in machines {
      invariant if is_stalled(old board, board, budget) {
        if round == 0 {
          are_stuck(old board, machines[..at])
        } else {
          are_stuck(old board, old machines)
        }
      }

      host = board.placement[machine]
      is_worth_trying = step is :direct or (failures.get(host) else 0) < max_drain_failures
      has_left = is_worth_trying and effort.run_trial(partial_task(step), trial => {
        attempt(edit board, edit trial, machine, step, budget)
      })

      if has_left { continue }
      stuck.push(machine)
      failures.increment(host)
    }

    machines = stuck
  }
}

spec fn are_stuck(board: Board, machines: [Int]) -> Bool {
  every machine in machines { board.has_no_place_for(machine) }
}

// Moves a machine off its draining host, or else changes nothing and returns false.
fn attempt(edit board: Board, edit trial: Trial, machine: Int, step: Step, budget: Int) -> Bool {
  proved require not is_pinned(board.fleet, machine)
  claim board.continues(old board, budget)
  claim result == (board.moves.size > old board.moves.size)
  claim if step is :direct and is_stalled(old board, board, budget) {
    (old board).has_no_place_for(machine)
  }

  limit = step.limit(board.moves.size + 1, budget)
  reach = trial.begin_attempt(limit, step.depth) else return false
  evict.send_away(edit board, edit trial, machine, reach)
}

// The controller powers these hosts off, so this reads the placement and not the search's board.
pub fn find_drained(fleet: Fleet, placement: [Int]) -> List<Int> {
  proved require is_well_formed(fleet, placement)
  claim lists_drained(fleet, placement, result)

  var is_used = List.filled(fleet.hosts.size, false), drained = List<Int>()
  for machine, host in placement {
    invariant every each in 0..is_used.size { is_used[each] == placement[..machine].has(each) }

    is_used[host] = true
  }

  for host, has in fleet.hosts {
    if has.is_draining and not is_used[host] { drained.push(host) }
  }

  drained
}
