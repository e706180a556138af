// The search's working copy of the fleet, on which moves are tried and taken back.

import random
import ./apart { Memberships, list_memberships }
import ./fleet { Fleet, is_well_formed }
import ./loads { sum_profiles }
import ./plan { Move }
import ./room { Room }
import ./shortcuts

pub data HostState {
  cpu: Room,
  memory: Room,
  residents: List<Int> = [],
  // The search is clearing this host, so nothing may be sent to it.
  is_closed: Bool = false,
  // From 0 to 1. A higher one puts the host later, as a destination and as a host to clear.
  handicap: F64 = 0.0,
}

pub fn HostState.is_overloaded(self) -> Bool { @cpu.least < 0 or @memory.least < 0 }

// The hours in which a machine uses the most.
pub data PeakHours { cpu: Size, memory: Size }

pub type Board {
  pub readonly fleet: read Fleet,
  // The placement before any move.
  pub readonly start: [Int],
  pub readonly placement: List<Int>,
  pub readonly hosts: List<HostState>,
  pub readonly moves: List<Move> = [],
  pub readonly peak_hours: List<PeakHours>,
  // These turn an amount of each resource into a share of all that the fleet has.
  pub readonly cpu_weight: F64,
  pub readonly memory_weight: F64,
  // How often the search has found no place for a machine. Taking moves back doesn't lower this.
  pub dead_ends: Int = 0,
  memberships: Memberships,
  // Each machine's position among its host's residents.
  seats: List<Int>,
  // What each machine's bulk is multiplied by.
  distortions: List<F64>,
  // The rise that a handicap of 1 is worth.
  handicap_rise: F64 = 0.0,
}

// The fleet has to have a machine.
pub fn Board.new(fleet: Fleet, placement: [Int]) -> Board {
  proved require is_well_formed(fleet, placement)

  cpu = sum_profiles(fleet, placement, :cpu)
  memory = sum_profiles(fleet, placement, :memory)
  var hosts = List<HostState>(), seats = List<Int>()
  for host, has in fleet.hosts {
    hosts.push(HostState {
      cpu: Room.new(has.cpu, cpu[host]),
      memory: Room.new(has.memory, memory[host]),
    })
  }

  for machine, host in placement {
    seats.push(hosts[host].residents.size)
    hosts[host].residents.push(machine)
  }

  Board {
    fleet,
    start: placement,
    placement: copy placement,
    hosts,
    peak_hours: fleet.machines.map(each => PeakHours {
      cpu: peak_hour(each.cpu),
      memory: peak_hour(each.memory),
    }),
    cpu_weight: weight_of(fleet.hosts.sum(host => Int(host.cpu))),
    memory_weight: weight_of(fleet.hosts.sum(host => Int(host.memory))),
    memberships: list_memberships(fleet),
    seats,
    distortions: List.filled(placement.size, 1.0),
  }
}

fn peak_hour(profile: [u32]) -> Size {
  profile.find_max_by(amount => amount) else panic("a profile has at least one hour")
}

// A fleet may have none of a resource, and its overloads still count.
fn weight_of(total: Int) -> F64 { 1.0 / F64(max(total, 1)) }

pub fn Board.weigh(self, cpu: Int, memory: Int) -> F64 {
  F64(cpu) * @cpu_weight + F64(memory) * @memory_weight
}

// How hard a machine is to place, going by its peaks.
pub fn Board.bulk(self, machine: Int) -> F64 {
  uses = @fleet.machines[machine]
  @weigh(uses.cpu[@peak_hours[machine].cpu], uses.memory[@peak_hours[machine].memory])
    * @distortions[machine]
}

// Takes back every move and changes the search's preferences, so that it goes another way.
pub fn Board.start_over(edit self, edit rng: random.Rng) {
  @undo_to(0)
  for edit distortion in @distortions { distortion = (4.0 * rng.float() - 2.0).exp() }
  for edit state in @hosts { state.handicap = rng.float() }

  // This is an average host's capacity, of one resource.
  @handicap_rise = 1.0 / F64(@hosts.size)
}

pub fn Board.set_closed(edit self, host: Int, is_closed: Bool) {
  @hosts[host].is_closed = is_closed
}

// Makes a move, which the caller knows to be allowed.
pub fn Board.move(edit self, machine: Int, to: Int) {
  @moves.push(Move { machine, from: @placement[machine], to })
  @relocate(machine, to)
}

// Takes back all but the first `kept` moves.
pub fn Board.undo_to(edit self, kept: Int) {
  while @moves.size > kept and @moves.pop() is some(move) { @relocate(move.machine, move.from) }
}

// Reaches the same placement by fewer moves, if it can.
pub fn Board.take_shortcuts(edit self) { @moves = shortcuts.shorten(@fleet, @start, @moves) }

fn Board.relocate(edit self, machine: Int, to: Int) {
  uses = @fleet.machines[machine]
  seat = @seats[machine]

  edit source = @hosts[@placement[machine]]
  source.cpu.release(uses.cpu)
  source.memory.release(uses.memory)
  _ = source.residents.swap_remove(seat)
  if source.residents.get(seat) is some(neighbor) { @seats[neighbor] = seat }

  edit destination = @hosts[to]
  destination.cpu.admit(uses.cpu)
  destination.memory.admit(uses.memory)
  @seats[machine] = destination.residents.size
  destination.residents.push(machine)
  @placement[machine] = to
}

// The machines on a host that this one must stay apart from.
pub fn Board.rivals_on(self, host: Int, machine: Int) -> List<Int> {
  var rivals = List<Int>()
  for group in @memberships[machine] {
    for other in @fleet.apart[group] {
      if @placement[other] == host and other != machine { rivals.push_unique(other) }
    }
  }

  rivals
}

// For each host, whether it holds this machine or one that it must stay apart from.
fn Board.barred_hosts(self, machine: Int) -> List<Bool> {
  var is_barred = List.filled(@hosts.size, false)
  for group in @memberships[machine] {
    for other in @fleet.apart[group] { is_barred[@placement[other]] = true }
  }

  is_barred[@placement[machine]] = true
  is_barred
}

// How well a machine suits a host. Less is better, and the earlier fields count first.
type Fit { wakes_host: Bool, rise: F64, room_left: F64 }

fn Fit.beats(self, other: Fit) -> Bool {
  if @wakes_host != other.wakes_host { return other.wakes_host }
  if @rise != other.rise { @rise < other.rise } else { @room_left < other.room_left }
}

// Returns the open host whose valleys suit the machine best: the one whose peaks would rise least,
// and then the fullest. An empty host is the last resort.
pub fn Board.best_host(self, machine: Int) -> Int? {
  uses = @fleet.machines[machine]
  peaks = @peak_hours[machine]
  is_barred = @barred_hosts(machine)
  var best: Int? = none, best_fit = Fit { wakes_host: true, rise: F64.infinity(), room_left: 0.0 }
  for host, state in @hosts {
    // Two lower bounds on the rise come first, so that few hosts have all of their hours read.
    var cpu = state.cpu.rise_at_own_peak(uses.cpu)
    var memory = state.memory.rise_at_own_peak(uses.memory)
    if @fit_that_beats(best_fit, state, cpu, memory) is none { continue }
    if state.is_closed or is_barred[host] { continue }

    cpu = max(cpu, state.cpu.rise_at(uses.cpu, peaks.cpu))
    memory = max(memory, state.memory.rise_at(uses.memory, peaks.memory))
    if @fit_that_beats(best_fit, state, cpu, memory) is none { continue }

    cpu = state.cpu.rise(uses.cpu)
    memory = state.memory.rise(uses.memory)
    fit = @fit_that_beats(best_fit, state, cpu, memory) else continue
    (best, best_fit) = (host, fit)
  }

  best
}

// The fit of a machine that raises a host's peaks by this much, if there's room and it's better.
inline fn Board.fit_that_beats(
  self,
  best: Fit,
  state: HostState,
  cpu_rise: Int,
  memory_rise: Int,
) -> Fit? {
  if (cpu_rise > state.cpu.least) | (memory_rise > state.memory.least) { return none }
  fit = Fit {
    wakes_host: state.residents.is_empty(),
    rise: @weigh(cpu_rise, memory_rise) + state.handicap * @handicap_rise,
    room_left: @weigh(state.cpu.least - cpu_rise, state.memory.least - memory_rise),
  }

  if fit.beats(best) { fit } else { none }
}

// Returns at most `count` open hosts that could hold the machine if others left, starting with
// those that seem to lack the least room.
pub fn Board.nearest_hosts(self, machine: Int, count: Int) -> List<Int> {
  uses = @fleet.machines[machine]
  peaks = @peak_hours[machine]
  var nearest = List<(F64, Int)>()
  for host, state in @hosts {
    has = @fleet.hosts[host]
    if state.is_closed or host == @placement[machine] { continue }
    if uses.cpu[peaks.cpu] > has.cpu or uses.memory[peaks.memory] > has.memory { continue }

    lack = @weigh(state.cpu.lack(uses.cpu, peaks.cpu), state.memory.lack(uses.memory, peaks.memory))
    if nearest.size == count and lack >= nearest[count - 1].0 { continue }
    nearest.insert(nearest.partition_point(each => each.0 <= lack), (lack, host))
    nearest.truncate(count)
  }

  nearest.map(each => each.1)
}
