// Stands in for the library in test/buggy.sh, since no request is known to make the real one panic.

import /fleet { Fleet, Problem }
import /plan { Goal, Limits, Plan }

export fn rebalance(
  fleet: Fleet,
  edit placement: [Int],
  budget: Int,
  _goal: Goal,
  _limits: Limits,
) -> Plan fails Problem {
  fleet.validate(placement)

  // If the panic were certain, the optimizer would drop these writes.
  for edit host in placement { host -= budget }
  if placement.any(host => host < 0) { panic("a planted bug") }
  Plan { moves: [], overloads: [], waves: [], drained: [] }
}
