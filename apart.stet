// Finds the machines that one must stay apart from, without reading every group.

import ./fleet { Fleet, is_well_formed }
import ./plan { must_stay_apart }

// For each machine, the groups that it's in.
pub type Memberships = List<List<Int>>

pub spec fn are_complete(memberships: Memberships, fleet: Fleet) -> Bool {
  memberships.size == fleet.machines.size and every machine, groups in memberships {
    (every group in groups {
      0 <= group < fleet.apart.size and fleet.apart[group].has(machine)
    })
      and every group, members in fleet.apart {
        if members.has(machine) { groups.has(group) }
      }
  }
}

pub fn list_memberships(fleet: Fleet) -> Memberships {
  proved require every group in fleet.apart {
    every member in group { 0 <= member < fleet.machines.size }
  }

  claim are_complete(result, fleet)

  var memberships = List.filled(fleet.machines.size, List<Int>())
  for group, members in fleet.apart {
    for member in members { memberships[member].push(group) }
  }

  memberships
}

// Whether the host holds a machine that this one must stay apart from.
pub fn meets_rival(
  memberships: Memberships,
  fleet: Fleet,
  placement: [Int],
  machine: Int,
  host: Int,
) -> Bool {
  proved require is_well_formed(fleet, placement), are_complete(memberships, fleet)
  proved require 0 <= machine < placement.size
  claim result == any other in 0..placement.size {
    must_stay_apart(fleet, machine, other) and placement[other] == host
  }

  memberships[machine].any(group => {
    fleet.apart[group].any(other => other != machine and placement[other] == host)
  })
}
