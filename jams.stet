// Remembers the machines that are unlikely to make way for another, so that the hosts which they
// fill don't hide those where room can be made. Room may have opened for such a machine since, so
// a jam only guides the search, and never rules a host out.

import ./fleet { Fleet, Machine, is_well_formed }
import ./leeway { Leeway, list_leeways }

// Some machines, and the room that they and the pinned ones leave on each host.
pub type Obstacles { pub readonly machines: Set<Int> = Set(), leeways: List<Leeway> }

fn Obstacles.add(edit self, machine: Int, uses: Machine, host: Int) {
  if @machines.has(machine) { return }
  @machines.add(machine)
  @leeways[host].admit(uses)
}

fn Obstacles.remove(edit self, machine: Int, uses: Machine, host: Int) {
  if not @machines.has(machine) { return }
  _ = @machines.swap_remove(machine)
  @leeways[host].release(uses)
}

pub fn Obstacles.leave_room(self, host: Int, guest: Machine) -> Bool { @leeways[host].holds(guest) }

pub type Jams {
  // The room that the pinned machines alone leave on each host.
  beside_pinned: List<Leeway>,
  // The machines that fitted nowhere when they were last tried.
  stuck: Obstacles,
  // Those of them for which room was then made. Displacing one would only bring its problem back.
  settled: Obstacles,
}

// The fleet has to have a machine.
pub fn Jams.new(fleet: Fleet, placement: [Int]) -> Jams {
  proved require is_well_formed(fleet, placement)

  leeways = list_leeways(fleet, placement)
  Jams { beside_pinned: leeways, stuck: Obstacles { leeways }, settled: Obstacles { leeways } }
}

pub fn Jams.forget(edit self) {
  @stuck = Obstacles { leeways: @beside_pinned }
  @settled = Obstacles { leeways: @beside_pinned }
}

// Whether the host would have room for a guest if all but its pinned machines left.
pub fn Jams.could_ever_hold(self, host: Int, guest: Machine) -> Bool {
  @beside_pinned[host].holds(guest)
}

// What's in the way of a machine that may displace others this many times over.
pub fn Jams.obstacles(self, depth: Int) -> read Obstacles {
  if depth > 1 { @settled } else { @stuck }
}

pub fn Jams.note_stuck(edit self, machine: Int, uses: Machine, host: Int) {
  @stuck.add(machine, uses, host)
}

pub fn Jams.note_settled(edit self, machine: Int, uses: Machine, host: Int) {
  @stuck.add(machine, uses, host)
  @settled.add(machine, uses, host)
}

pub fn Jams.note_departure(edit self, machine: Int, uses: Machine, host: Int) {
  @stuck.remove(machine, uses, host)
  @settled.remove(machine, uses, host)
}
