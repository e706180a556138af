// Guesses where room could be made for a machine that fits nowhere. A bad guess can only cost
// effort or a better plan, since the board checks every move.
//
// A `depth` here is how many times over that machine may displace others.

import ./board { Board }

// A host on which room might be made, and how much it seems to lack.
type Prospect { host: Int, is_jammed: Bool, lack: F64 }

// Jammed hosts come last, and otherwise those that lack the least come first.
fn Prospect.beats(self, other: Prospect) -> Bool {
  if @is_jammed != other.is_jammed { other.is_jammed } else { @lack < other.lack }
}

// Returns at most `count` open hosts that could hold the machine if all but their pinned machines
// left, with the likeliest first.
pub fn nearest_hosts(board: Board, machine: Int, count: Int, depth: Int) -> List<Int> {
  claim every host in result { board.is_open(host) }

  uses = board.fleet.machines[machine]
  peaks = board.peak_hours[machine]
  obstacles = board.jams.obstacles(depth)
  has_pinned_rival = hosts_of_rivals(board, machine, rival => board.fleet.machines[rival].is_pinned)
  has_stuck_rival = hosts_of_rivals(board, machine, rival => obstacles.machines.has(rival))
  var nearest = List<Prospect>()
  for host, state in board.hosts {
    has = board.fleet.hosts[host]
    if state.is_closed or has.is_draining { continue }
    if host == board.placement[machine] or has_pinned_rival[host] { continue }
    if uses.cpu[peaks.cpu] > has.cpu or uses.memory[peaks.memory] > has.memory { continue }

    lack =
      board.weigh(state.cpu.lack(uses.cpu, peaks.cpu), state.memory.lack(uses.memory, peaks.memory))

    // Finding a jam reads every hour, so first see whether the host would lose even without one.
    var prospect = Prospect { host, is_jammed: false, lack }
    if nearest.size == count and not prospect.beats(nearest[count - 1]) { continue }

    prospect.is_jammed = has_stuck_rival[host] or not obstacles.leave_room(host, uses)
    if nearest.size == count and not prospect.beats(nearest[count - 1]) { continue }
    if not board.jams.could_ever_hold(host, uses) { continue }
    nearest.insert(nearest.partition_point(each => not prospect.beats(each)), prospect)
    nearest.truncate(count)
  }

  nearest.map(each => each.host)
}

// For each host, whether it holds a machine that stays, and that this one must stay apart from.
fn hosts_of_rivals(board: Board, machine: Int, stays: fn(Int) -> Bool) -> List<Bool> {
  var has_rival = List.filled(board.hosts.size, false)
  for group in board.memberships[machine] {
    for other in board.fleet.apart[group] {
      if stays(other) { has_rival[board.placement[other]] = true }
    }
  }

  has_rival
}

// Whether a known obstacle would have to leave the host before it could take the machine.
pub fn is_jammed(board: Board, host: Int, machine: Int, depth: Int) -> Bool {
  obstacles = board.jams.obstacles(depth)
  not obstacles.leave_room(host, board.fleet.machines[machine])
    or board.rivals_on(host, machine).any(rival => obstacles.machines.has(rival))
}

// A quick test that more than this many machines would have to leave before a host could take a
// guest. It may miss that, but is never wrong to say so.
pub fn needs_more_moves(board: Board, host: Int, guest: Int, moves: Int) -> Bool {
  state = board.hosts[host]
  if moves >= state.residents.size { return false }

  var most_cpu = 0, most_memory = 0
  for machine in state.residents {
    peaks = board.peak_hours[machine]
    most_cpu = max(most_cpu, board.fleet.machines[machine].cpu[peaks.cpu])
    most_memory = max(most_memory, board.fleet.machines[machine].memory[peaks.memory])
  }

  uses = board.fleet.machines[guest]
  state.cpu.lack(uses.cpu, board.peak_hours[guest].cpu) > moves * most_cpu
    or state.memory.lack(uses.memory, board.peak_hours[guest].memory) > moves * most_memory
}
