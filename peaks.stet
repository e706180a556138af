// Places virtual machines on hosts by their hourly loads.

import ./drain { find_drained }
import ./fleet { Fleet, Problem, is_well_formed }
import ./harm { does_no_harm, workable_moves_do_no_harm }
import ./loads { find_overloads }
import ./plan {
  Goal, Limits, Plan, Wave, after_moves, has_no_overload, has_nothing_to_drain, is_draining,
  is_exact_report, is_workable, lists_drained, no_move_drains, no_move_helps, no_move_frees_a_host,
  only_consolidates,
}
import ./replay { replay }
import ./search
import ./wave_check { journeys_decide_all, may_run, only_reorders }
import ./wave_harm { MoveState, is_harmless, safe_wave_is_harmless }
import ./wave_rules { are_workable, have_same_journeys, joined }
import ./waves { schedule }

// Plans at most `budget` moves that relieve the fleet's overloads and empty its draining hosts. The
// placement has each machine's host, and is rewritten to what it will be after those moves.
export fn rebalance(
  fleet: Fleet,
  edit placement: [Int],
  budget: Int,
  goal: Goal = :relieve,
  limits: Limits = Limits {},
) -> Plan fails Problem {
  claim succeeds
    == (is_well_formed(fleet, old placement)
      and budget >= 0
      and limits.per_host >= 0
      and limits.at_once >= 0
      and (limits.per_host > 0 or limits.at_once == 0))
  claim if fails { placement == old placement }
  claim if succeeds { result.moves.size <= budget }
  claim if succeeds { is_workable(fleet, old placement, result.moves) }
  claim if succeeds { placement == after_moves(old placement, result.moves) }
  claim if succeeds { is_exact_report(fleet, placement, result.overloads) }
  claim if succeeds { lists_drained(fleet, placement, result.drained) }

  // No move goes to a draining host, even partway through the list.
  claim if succeeds {
    every move in result.moves { not is_draining(fleet, move.to) }
  }

  // It doesn't give up while it has budget left, and one more move would lessen an overload.
  claim if succeeds {
    result.moves.size == budget or no_move_helps(fleet, placement)
  }

  // Nor while one more move would take a machine off a draining host.
  claim if succeeds {
    result.moves.size == budget or no_move_drains(fleet, placement)
  }

  // Nor does consolidation, while one more move would free a host.
  claim if succeeds and goal is :consolidate {
    result.moves.size == budget or no_move_frees_a_host(fleet, placement)
  }

  // A fleet with no overload and nothing to drain is left alone, except to empty hosts if the
  // caller asks for that.
  claim if succeeds
      and has_no_overload(fleet, old placement)
      and has_nothing_to_drain(fleet, old placement) {
    match goal {
      :relieve => result.moves.is_empty()
      :consolidate => only_consolidates(old placement, result.moves)
    }
  }

  // The controller may stop after any number of the moves, and no harm is done.
  claim if succeeds {
    every made in 0..result.moves.size + 1 {
      does_no_harm(fleet, old placement, after_moves(old placement, result.moves[..made]))
    }
  }

  // The waves are the list of moves, and each keeps the limits and the rules for sharing a wave.
  claim if succeeds and limits.per_host > 0 {
    joined(result.waves) == result.moves
      and are_workable(fleet, old placement, result.waves, limits)
  }

  // Whichever moves of a wave are running, finished or failed, no harm is done.
  claim if succeeds {
    every at, wave in result.waves {
      every states: List<MoveState> {
        is_harmless(fleet, after_moves(old placement, joined(result.waves[..at])), wave, states)
      }
    }
  }

  // Waves only change the order. The search isn't told of them.
  spec proposed = search.propose(fleet, old placement, budget, goal)
  claim if succeeds and limits.per_host == 0 {
    result.waves.is_empty() and result.moves == proposed
  }

  claim if succeeds {
    have_same_journeys(result.moves, proposed) and placement == after_moves(old placement, proposed)
  }

  fleet.validate(placement)
  if budget < 0 { fail :negative_budget }
  if limits.per_host < 0 or limits.at_once < 0 { fail :negative_limit }
  if limits.per_host == 0 and limits.at_once > 0 { fail :limit_without_waves }

  found = search.propose(fleet, placement, budget, goal)
  wants_waves = limits.per_host > 0
  waves = if wants_waves { schedule(fleet, placement, found, limits) } else { List<Wave>() }
  moves = if wants_waves { waves.flat_map(wave => wave) } else { copy found }

  // The search is proved to pass these two checks, which stay as a second line of defense. Waves
  // aren't proved to pass any.
  prove found.size <= budget and is_workable(fleet, placement, found)
  if moves.size > budget { panic("the plan goes over its budget") }
  end = replay(fleet, placement, moves) else panic("the plan has a move that breaks a rule")
  if wants_waves {
    if moves.size != found.size or not only_reorders(moves, found) {
      panic("the waves change the moves")
    }

    proof journeys_decide_all(placement, moves, found)
    if not may_run(fleet, placement, waves, limits) { panic("a wave breaks a rule") }
  }

  prove every made in 0..moves.size + 1 {
    does_no_harm(fleet, placement, after_moves(placement, moves[..made]))
  } by {
    workable_moves_do_no_harm(fleet, placement, moves, made)
  }

  prove every at, wave in waves {
    every states: List<MoveState> {
      is_harmless(fleet, after_moves(placement, joined(waves[..at])), wave, states)
    }
  } by {
    safe_wave_is_harmless(fleet, after_moves(placement, joined(waves[..at])), wave, states)
  }

  overloads = find_overloads(fleet, end)
  drained = find_drained(fleet, end)
  placement.copy_from(end)
  Plan { moves, overloads, waves, drained }
}
