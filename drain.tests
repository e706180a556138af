import ./model
import ./peaks { rebalance }
import ./plan { Goal, Limits, Overload, Plan }
import ./samples { hosts_of, using }

// Plans, and checks the moves and both reports against the model.
fn plan_for(
  fleet: Fleet,
  start: [Int],
  budget: Int = 9,
  goal: Goal = :relieve,
  limits: Limits = Limits {},
) -> Plan {
  var end = copy start
  plan = rebalance(fleet, edit end, budget, goal, limits)
  expect plan.moves.size <= budget and end == model.carried_out(fleet, start, plan.moves)
  expect plan.overloads == model.overloads_of(fleet, end)
  expect plan.drained == model.drained_hosts(fleet, end)
  plan
}

test "a draining host takes nothing, and is listed though it was empty already" {
  fleet = Fleet { machines: [using([7]), using([6])], hosts: hosts_of([10, 10], draining: [1]) }
  plan = plan_for(fleet, [0, 0], each(9, 0))
  expect plan.moves.is_empty() and plan.drained == [1]
  expect plan.overloads == [Overload { host: 0, hour: 0, resource: :cpu, load: 13, capacity: 10 }]
}

test "a host isn't listed if it isn't draining, or holds even an idle machine" {
  fleet = Fleet { machines: [using([0])], hosts: hosts_of([9, 9, 9, 9], draining: [0, 1, 3]) }
  expect plan_for(fleet, [1], 0).drained == [0, 3]
}

test "in a fleet with no machines, every draining host is listed" {
  fleet = Fleet { machines: [], hosts: hosts_of([9, 9, 9], draining: [0, 2]) }
  var placement = List<Int>()
  expect rebalance(fleet, edit placement, 9).drained == [0, 2]
}
