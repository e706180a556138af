// What it means for a board's running totals and lists to be right.

part of board

spec fn is_exact(
  room: Room,
  fleet: Fleet,
  placement: [Int],
  host: Int,
  resource: Resource,
) -> Bool {
  room.by_hour.size == fleet.hours() and every hour, left in room.by_hour {
    left == capacity_of(fleet, host, resource) - load_of(fleet, placement, host, hour, resource)
  }
}

spec fn has_exact_rooms(state: HostState, fleet: Fleet, placement: [Int], host: Int) -> Bool {
  is_exact(state.cpu, fleet, placement, host, :cpu)
    and is_exact(state.memory, fleet, placement, host, :memory)
}

spec fn have_exact_rooms(hosts: [HostState], fleet: Fleet, placement: [Int]) -> Bool {
  hosts.size == fleet.hosts.size
    and every host, state in hosts { has_exact_rooms(state, fleet, placement, host) }
}

// Each host lists just the machines that are on it, and each machine knows its place in that list.
spec fn are_seated(hosts: [HostState], seats: [Int], placement: [Int]) -> Bool {
  seats.size == placement.size
    and (every machine, host in placement {
      0 <= host < hosts.size and hosts[host].residents.get(seats[machine]) == some(machine)
    })
    and every host, state in hosts {
      every seat, machine in state.residents {
        0 <= machine < placement.size and placement[machine] == host and seats[machine] == seat
      }
    }
}

spec fn holds_rival(fleet: Fleet, placement: [Int], host: Int, machine: Int) -> Bool {
  any other in 0..placement.size {
    must_stay_apart(fleet, machine, other) and placement[other] == host
  }
}

proof fn stays_well_formed(fleet: Fleet, start: [Int], moves: [Move]) {
  require is_well_formed(fleet, start), is_workable(fleet, start, moves)
  decreases moves.size
  claim is_well_formed(fleet, after_moves(start, moves))

  if moves.last() is some(last) { stays_well_formed(fleet, start, moves[..moves.size - 1]) }
}

proof fn loads_after_move(fleet: Fleet, placement: [Int], move: Move) {
  require loads.is_possible(fleet, placement, move)
  claim every host in 0..fleet.hosts.size {
    every hour in 0..fleet.hours() {
      every resource: Resource {
        load_of(fleet, after_move(placement, move), host, hour, resource)
          == load_of(fleet, placement, host, hour, resource)
            + (if host == move.to { plan.use_of(fleet, move.machine, hour, resource) } else { 0 })
            - (if host == move.from { plan.use_of(fleet, move.machine, hour, resource) } else { 0 })
      }
    }
  }
}

// The rule for a move, in terms of the room that the board has recorded.
proof fn rooms_decide(board: Board, machine: Int, host: Int) {
  require 0 <= machine < board.fleet.machines.size, 0 <= host < board.hosts.size

  spec uses = board.fleet.machines[machine]
  spec state = board.hosts[host]
  claim may_go(board.fleet, board.placement, machine, host)
    == (not uses.is_pinned
      and host != board.placement[machine]
      and not board.fleet.hosts[host].is_draining
      and not holds_rival(board.fleet, board.placement, host, machine)
      and (every hour, amount in uses.cpu { amount <= state.cpu.by_hour[hour] })
      and every hour, amount in uses.memory { amount <= state.memory.by_hour[hour] })

  spec move = Move { machine, from: board.placement[machine], to: host }
  if move.from != host {
    loads_after_move(board.fleet, board.placement, move)
    spec next = after_move(board.placement, move)
    prove every hour, amount in uses.cpu {
      is_overloaded(board.fleet, next, host, hour, :cpu) == (amount > state.cpu.by_hour[hour])
    }

    prove every hour, amount in uses.memory {
      is_overloaded(board.fleet, next, host, hour, :memory) == (amount > state.memory.by_hour[hour])
    }
  }
}

pub proof fn stays_calm(board: Board) {
  claim if plan.has_no_overload(board.fleet, board.start) { board.is_calm() }
  claim if plan.has_nothing_to_drain(board.fleet, board.start) {
    plan.has_nothing_to_drain(board.fleet, board.placement)
  }

  harm.workable_moves_do_no_harm(board.fleet, board.start, board.moves, board.moves.size)
}
