// Makes a list of moves one at a time, and refuses the list if any of them breaks a rule. Every
// plan passes through here, on sums that are made afresh and not taken from the search.

import ./apart { are_complete, list_memberships, meets_rival }
import ./fleet { Fleet, is_well_formed }
import ./loads { are_exact, has_room, shift, sum_profiles }
import ./plan { Move, after_moves, is_allowed, is_workable }

// Returns the placement that the moves lead to, or none if one of them isn't allowed.
pub fn replay(fleet: Fleet, start: [Int], moves: [Move]) -> List<Int>? {
  proved require is_well_formed(fleet, start)
  claim (result is not none) == is_workable(fleet, start, moves)
  claim if result is some(end) {
    end == after_moves(start, moves) and is_well_formed(fleet, end)
  }

  memberships = list_memberships(fleet)
  var placement = copy start
  var cpu = sum_profiles(fleet, start, :cpu), memory = sum_profiles(fleet, start, :memory)
  for at, move in moves {
    invariant placement == after_moves(start, moves[..at]) and is_well_formed(fleet, placement)

    is_safe = 0 <= move.machine < placement.size
      and not fleet.machines[move.machine].is_pinned
      and move.from == placement[move.machine]
      and move.to != move.from
      and 0 <= move.to < fleet.hosts.size
      and not fleet.hosts[move.to].is_draining
      and not meets_rival(memberships, fleet, placement, move.machine, move.to)
      and has_room(cpu, fleet, placement, move, :cpu)
      and has_room(memory, fleet, placement, move, :memory)

    // The test above is exactly the rule, so a good list is never refused.
    prove is_safe == is_allowed(fleet, placement, move)
    if not is_safe { return none }

    shift(edit cpu, fleet, placement, move, :cpu)
    shift(edit memory, fleet, placement, move, :memory)
    placement[move.machine] = move.to
  }

  placement
}
