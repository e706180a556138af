// Lists the draining hosts that are empty.

import ./fleet { Fleet, is_well_formed }
import ./plan { lists_drained }

// The controller powers these hosts off, so this reads the placement and not the search's board.
pub fn find_drained(fleet: Fleet, placement: [Int]) -> List<Int> {
  proved require is_well_formed(fleet, placement)
  claim lists_drained(fleet, placement, result)

  var is_used = List.filled(fleet.hosts.size, false), drained = List<Int>()
  for host in placement { is_used[host] = true }
  for host, has in fleet.hosts {
    if has.is_draining and not is_used[host] { drained.push(host) }
  }

  drained
}
