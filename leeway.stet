// The most room that could be made on a host, given the machines that stay there. Those are its
// pinned ones at first, and jams.stet adds the ones that the search has found to be stuck.

import ./fleet { Fleet, Machine, is_well_formed }
import ./room { Room }

pub type Leeway { cpu: Room, memory: Room }

// What each host's pinned machines leave. The fleet has to have a machine.
pub fn list_leeways(fleet: Fleet, placement: [Int]) -> List<Leeway> {
  proved require is_well_formed(fleet, placement)

  no_load = List.filled(fleet.hours(), 0)
  var leeways = fleet.hosts.map(has => Leeway {
    cpu: Room.new(has.cpu, no_load),
    memory: Room.new(has.memory, no_load),
  })

  for machine, uses in fleet.machines {
    if uses.is_pinned { leeways[placement[machine]].admit(uses) }
  }

  leeways
}

// Sets room aside for a machine that stays.
pub fn Leeway.admit(edit self, uses: Machine) {
  require uses.cpu.size == @cpu.by_hour.size, uses.memory.size == @memory.by_hour.size

  @cpu.admit(uses.cpu)
  @memory.admit(uses.memory)
}

pub fn Leeway.release(edit self, uses: Machine) {
  require uses.cpu.size == @cpu.by_hour.size, uses.memory.size == @memory.by_hour.size

  @cpu.release(uses.cpu)
  @memory.release(uses.memory)
}

pub fn Leeway.holds(self, uses: Machine) -> Bool {
  @cpu.rise(uses.cpu) <= @cpu.least and @memory.rise(uses.memory) <= @memory.least
}
