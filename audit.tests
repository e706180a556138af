// Asks the library for plans, and checks them against the slow models.

import ./drain_model { draining_move }
import ./fleet { Fleet }
import ./model
import ./peaks { rebalance }
import ./plan { Goal, Limits, Plan }

// Plans, and checks the moves and both reports against the model.
pub fn plan_for(
  fleet: Fleet,
  start: [Int],
  budget: Int = 9,
  goal: Goal = :relieve,
  limits: Limits = Limits {},
) -> Plan {
  var end = copy start
  plan = rebalance(fleet, edit end, budget, goal, limits)
  expect plan.moves.size <= budget and end == model.carried_out(fleet, start, plan.moves)
  expect plan.overloads == model.overloads_of(fleet, end)
  expect plan.drained == model.drained_hosts(fleet, end)
  plan
}

// As well as that, checks that the plan is worth its moves and doesn't stop early.
pub fn expect_sound_plan(fleet: Fleet, start: [Int], budget: Int, goal: Goal) {
  plan = plan_for(fleet, start, budget, goal)
  end = model.carried_out(fleet, start, plan.moves)

  // Moves are only made for a gain.
  has_progress = plan.moves.any(step => fleet.hosts[step.from].is_draining)
  is_eased = plan.overloads != model.overloads_of(fleet, start)
  is_freed = goal is :consolidate and Set.of(end).size < Set.of(start).size
  expect plan.moves.is_empty() or has_progress or is_eased or is_freed

  // The search doesn't stop while one more move would help an overload or a drain.
  if plan.moves.size < budget {
    expect model.helpful_move(fleet, end) is none and draining_move(fleet, end) is none
  }
}
