// What the controller knows about its machines and hosts, and the test that it makes sense.
// Machines, hosts, groups and hours are all named by their positions, from 0.

pub type Resource = cpu | memory

// A machine's use in each hour. The units are the caller's, such as millicores and MiB.
pub data Machine { cpu: List<u32>, memory: List<u32>, is_pinned: Bool = false }

// A host's capacity, in the same units. One that's marked as draining takes nothing, and is to be
// emptied.
pub data Host { cpu: u32, memory: u32, is_draining: Bool = false }

pub data Fleet {
  machines: List<Machine>,
  hosts: List<Host>,
  // No machine may be moved to a host that holds another from one of its groups.
  apart: List<List<Int>> = [],
}

// Why a request was refused.
pub type Problem =
  | no_hours
  // This machine has a profile whose length differs from the first machine's processor profile.
  | uneven_profile(Int)
  // The placement doesn't have one entry for each machine.
  | wrong_placement_size
  // This machine is placed on a host that doesn't exist.
  | unknown_host(Int)
  // This group names a machine that doesn't exist.
  | unknown_machine(Int)
  | negative_budget
  // One of the limits for waves is negative.
  | negative_limit
  // There's a limit on a wave's moves, but no waves were asked for.
  | limit_without_waves

pub fn Machine.profile(self, resource: Resource) -> [u32] {
  match resource {
    :cpu => @cpu
    :memory => @memory
  }
}

pub fn Host.capacity(self, resource: Resource) -> u32 {
  match resource {
    :cpu => @cpu
    :memory => @memory
  }
}

pub fn Fleet.hours(self) -> Size {
  if @machines.is_empty() { 0 } else { @machines[0].cpu.size }
}

// All profiles cover the same hours, at least one, and every machine and host that's named exists.
pub spec fn is_well_formed(fleet: Fleet, placement: [Int]) -> Bool {
  (every machine in fleet.machines {
    machine.cpu.size > 0
      and machine.cpu.size == fleet.machines[0].cpu.size
      and machine.memory.size == machine.cpu.size
  })
    and placement.size == fleet.machines.size
    and (every host in placement { 0 <= host < fleet.hosts.size })
    and every group in fleet.apart {
      every member in group { 0 <= member < fleet.machines.size }
    }
}

pub fn Fleet.validate(self, placement: [Int]) fails Problem {
  claim succeeds == is_well_formed(self, placement)
  claim if succeeds {
    every machine in @machines { machine.cpu.size == @hours() }
  }

  hours = @hours()
  if hours == 0 and not @machines.is_empty() { fail :no_hours }
  if @machines.find_where(each => each.cpu.size != hours or each.memory.size != hours) is some(at) {
    fail :uneven_profile(at)
  }

  if placement.size != @machines.size { fail :wrong_placement_size }
  if placement.find_where(host => not (0 <= host < @hosts.size)) is some(at) {
    fail :unknown_host(at)
  }

  for at, group in @apart {
    if group.any(member => not (0 <= member < @machines.size)) { fail :unknown_machine(at) }
  }
}
