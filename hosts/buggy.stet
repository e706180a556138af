// Stands in for the library in test/buggy.sh, since no request is known to make the real one panic.

import /fleet { Fleet, Problem }
import /plan { Goal, Plan }

export fn rebalance(fleet: Fleet, edit placement: [Int], budget: Int, _goal: Goal) -> Plan
    fails Problem {
  fleet.validate(placement)
  if budget == 0 { return Plan { moves: [], overloads: [] } }

  for edit host in placement { host = -1 }
  panic("a planted bug")
}
