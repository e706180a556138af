// The most room that could ever be made on a host, which is what its pinned machines leave.

import ./fleet { Fleet, Machine, is_well_formed }
import ./room { Room }

pub type Leeway { cpu: Room, memory: Room }

// Each host's leeway. The fleet has to have a machine.
pub fn list_leeways(fleet: Fleet, placement: [Int]) -> List<Leeway> {
  proved require is_well_formed(fleet, placement)

  no_load = List.filled(fleet.hours(), 0)
  var leeways = fleet.hosts.map(has => Leeway {
    cpu: Room.new(has.cpu, no_load),
    memory: Room.new(has.memory, no_load),
  })

  for machine, uses in fleet.machines {
    if not uses.is_pinned { continue }
    edit leeway = leeways[placement[machine]]
    leeway.cpu.admit(uses.cpu)
    leeway.memory.admit(uses.memory)
  }

  leeways
}

pub fn Leeway.holds(self, uses: Machine) -> Bool {
  @cpu.rise(uses.cpu) <= @cpu.least and @memory.rise(uses.memory) <= @memory.least
}
