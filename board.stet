// The search's working copy of the fleet, on which moves are tried and taken back.

part proofs/board

import random
import ./apart { Memberships, are_complete, list_memberships, meets_rival }
import ./fleet { Fleet, Resource, is_well_formed }
import ./harm
import ./jams { Jams }
import ./loads { sum_profiles }
import ./plan {
  Move, after_move, after_moves, capacity_of, goes_to, is_overloaded, is_pinned, is_workable,
  load_of, may_go, must_stay_apart, one_more_move,
}
import ./room { Room }
import ./shortcuts

pub data HostState {
  cpu: Room,
  memory: Room,
  residents: List<Int> = [],
  // The search is clearing this host, so nothing may be sent to it.
  is_closed: Bool = false,
  // From 0 to 1. A higher one puts the host later, as a destination and as a host to clear.
  handicap: F64 = 0.0,
}

pub fn HostState.is_overloaded(self) -> Bool { @cpu.least < 0 or @memory.least < 0 }

// The hours in which a machine uses the most.
pub data PeakHours { cpu: Size, memory: Size }

pub type Board {
  pub readonly fleet: read Fleet,
  // The placement before any move.
  pub readonly start: [Int],
  pub readonly placement: List<Int>,
  pub readonly hosts: List<HostState>,
  pub readonly moves: List<Move> = [],
  pub readonly peak_hours: List<PeakHours>,
  // These turn an amount of each resource into a share of all that the fleet has.
  pub readonly cpu_weight: F64,
  pub readonly memory_weight: F64,
  // Some machine has fitted nowhere. Taking moves back doesn't change this.
  pub readonly has_met_dead_end: Bool = false,
  // The board keeps these because a jam ends whenever its machine moves, or is moved back.
  pub readonly jams: Jams,
  pub readonly memberships: Memberships,
  // Each machine's position among its host's residents.
  seats: List<Int>,
  // What each machine's bulk is multiplied by.
  distortions: List<F64>,
  // The rise that a handicap of 1 is worth.
  handicap_rise: F64 = 0.0,
}
  // Whatever the search does, the board's moves keep every rule, and lead to its placement.
  claim is_well_formed(@fleet, @start)
  claim is_workable(@fleet, @start, @moves) and @placement == after_moves(@start, @moves)
  claim every machine, host in @placement {
    if is_pinned(@fleet, machine) { @start.get(machine) == some(host) }
  }

  // The groups, rooms and residents that are kept for speed are never stale.
  claim is_well_formed(@fleet, @placement) and are_complete(@memberships, @fleet)
  claim have_exact_rooms(@hosts, @fleet, @placement)
  claim are_seated(@hosts, @seats, @placement)

pub spec fn Board.is_open(self, host: Int) -> Bool {
  0 <= host < @hosts.size and not @hosts[host].is_closed
}

pub spec fn Board.is_all_open(self) -> Bool {
  every host in 0..@hosts.size { @is_open(host) }
}

// The boards are for the same request, and have the same hosts closed.
pub spec fn Board.is_set_up_like(self, other: Board) -> Bool {
  @fleet == other.fleet
    and @start == other.start
    and @hosts.size == other.hosts.size
    and every host in 0..@hosts.size { @is_open(host) == other.is_open(host) }
}

// No host is overloaded.
pub spec fn Board.is_calm(self) -> Bool {
  every state in @hosts { state.cpu.least >= 0 and state.memory.least >= 0 }
}

// This board has an earlier one's moves, and any more are within the limit.
pub spec fn Board.extends(self, earlier: Board, limit: Int) -> Bool {
  @fleet == earlier.fleet
    and @start == earlier.start
    and earlier.moves.is_prefix_of(@moves)
    and @moves.size <= max(earlier.moves.size, limit)
}

// As well as that, the same hosts are closed, and nothing has gone to one of them.
pub spec fn Board.continues(self, earlier: Board, limit: Int) -> Bool {
  @extends(earlier, limit)
    and @is_set_up_like(earlier)
    and (every at in earlier.moves.size..@moves.size { @is_open(@moves[at].to) })
    and every machine, host in @placement { host == earlier.placement[machine] or @is_open(host) }
}

// The fleet has to have a machine.
pub fn Board.new(fleet: Fleet, placement: [Int]) -> Board {
  proved require is_well_formed(fleet, placement)
  claim result.fleet == fleet and result.start == placement and result.moves.is_empty()
  claim result.is_all_open()

  cpu = sum_profiles(fleet, placement, :cpu)
  memory = sum_profiles(fleet, placement, :memory)
  var hosts = List<HostState>(), seats = List<Int>()
  for host, has in fleet.hosts {
    invariant hosts.size == host and every at, state in hosts {
      has_exact_rooms(state, fleet, placement, at)
        and state.residents.is_empty()
        and not state.is_closed
    }

    hosts.push(HostState {
      cpu: Room.new(has.cpu, cpu[host]),
      memory: Room.new(has.memory, memory[host]),
    })
  }

  for machine, host in placement {
    seats.push(hosts[host].residents.size)
    hosts[host].residents.push(machine)
  }

  Board {
    fleet,
    start: placement,
    placement: copy placement,
    hosts,
    peak_hours: fleet.machines.map(each => PeakHours {
      cpu: peak_hour(each.cpu),
      memory: peak_hour(each.memory),
    }),
    cpu_weight: weight_of(fleet.hosts.sum(host => Int(host.cpu))),
    memory_weight: weight_of(fleet.hosts.sum(host => Int(host.memory))),
    jams: Jams.new(fleet, placement),
    memberships: list_memberships(fleet),
    seats,
    distortions: List.filled(placement.size, 1.0),
  }
}

fn peak_hour(profile: [u32]) -> Size {
  profile.find_max_by(amount => amount) else panic("a profile has at least one hour")
}

// A fleet may have none of a resource, and its overloads still count.
fn weight_of(total: Int) -> F64 { 1.0 / F64(max(total, 1)) }

pub fn Board.weigh(self, cpu: Int, memory: Int) -> F64 {
  F64(cpu) * @cpu_weight + F64(memory) * @memory_weight
}

// How hard a machine is to place, going by its peaks.
pub fn Board.bulk(self, machine: Int) -> F64 {
  uses = @fleet.machines[machine]
  @weigh(uses.cpu[@peak_hours[machine].cpu], uses.memory[@peak_hours[machine].memory])
    * @distortions[machine]
}

// Takes back every move and changes the search's preferences, so that it goes another way.
pub fn Board.start_over(edit self, edit rng: random.Rng) {
  claim @is_set_up_like(old self) and @moves.is_empty()

  @undo_to(0)
  @jams.forget()
  for edit distortion in @distortions { distortion = (4.0 * rng.float() - 2.0).exp() }
  for edit state in @hosts { state.handicap = rng.float() }

  // This is an average host's capacity, of one resource.
  @handicap_rise = 1.0 / F64(@hosts.size)
}

pub fn Board.set_closed(edit self, host: Int, is_closed: Bool) {
  claim @fleet == old @fleet
    and @start == old @start
    and @moves == old @moves
    and @placement == old @placement
  claim 0 <= host < @hosts.size and @hosts.size == old @hosts.size
  claim every each in 0..@hosts.size {
    @is_open(each) == if each == host { not is_closed } else { (old self).is_open(each) }
  }

  @hosts[host].is_closed = is_closed
}

pub fn Board.open_all(edit self) {
  claim @fleet == old @fleet and @start == old @start and @moves == old @moves
  claim @is_all_open()

  for edit state in @hosts { state.is_closed = false }
}

pub fn Board.move(edit self, machine: Int, to: Int) {
  proved require may_go(@fleet, @placement, machine, to)
  claim @is_set_up_like(old self)
  claim @moves == old @moves + [Move { machine, from: (old @placement)[machine], to }]
  claim @placement == (old @placement).with_item_at(machine, to)

  move = Move { machine, from: @placement[machine], to }
  @moves.push(move)
  @jams.note_departure(machine, @fleet.machines[machine], move.from)
  relocate(edit @hosts, edit @seats, edit @placement, @fleet, move)
}

// Remembers that a machine fits nowhere.
pub fn Board.note_stuck(edit self, machine: Int) {
  @has_met_dead_end = true
  @jams.note_stuck(machine, @fleet.machines[machine], @placement[machine])
}

// Remembers that room had to be made for a machine where it now is.
pub fn Board.note_settled(edit self, machine: Int) {
  @jams.note_settled(machine, @fleet.machines[machine], @placement[machine])
}

// Takes back all but the first `kept` moves.
pub fn Board.undo_to(edit self, kept: Size) {
  claim @is_set_up_like(old self) and @moves == (old @moves)[..min(kept, old @moves.size)]

  while @moves.size > kept and @moves.pop() is some(move) {
    proof one_more_move(@fleet, @start, @moves, move)
    proof stays_well_formed(@fleet, @start, @moves)
    back = Move { ..move, from: move.to, to: move.from }
    @jams.note_departure(back.machine, @fleet.machines[back.machine], back.from)
    relocate(edit @hosts, edit @seats, edit @placement, @fleet, back)
  }
}

// Reaches the same placement by fewer moves, if it can.
pub fn Board.take_shortcuts(edit self) {
  claim @is_set_up_like(old self) and @placement == old @placement
  claim @moves.size <= old @moves.size and every move in @moves { goes_to(old @moves, move.to) }

  @moves = shortcuts.shorten(@fleet, @start, @moves)
}

fn relocate(
  edit hosts: [HostState],
  edit seats: [Int],
  edit placement: [Int],
  fleet: Fleet,
  move: Move,
) {
  proved require is_well_formed(fleet, placement), loads.is_possible(fleet, placement, move)
  proved require have_exact_rooms(hosts, fleet, placement), are_seated(hosts, seats, placement)
  claim placement == after_move(old placement, move)
  claim have_exact_rooms(hosts, fleet, placement)
  claim are_seated(hosts, seats, placement)
  claim every host, state in hosts { state.is_closed == (old hosts)[host].is_closed }

  uses = fleet.machines[move.machine]
  seat = seats[move.machine]
  proof loads_after_move(fleet, placement, move)

  edit source = hosts[move.from]
  source.cpu.release(uses.cpu)
  source.memory.release(uses.memory)
  _ = source.residents.swap_remove(seat)
  if source.residents.get(seat) is some(neighbor) { seats[neighbor] = seat }

  edit destination = hosts[move.to]
  destination.cpu.admit(uses.cpu)
  destination.memory.admit(uses.memory)
  seats[move.machine] = destination.residents.size
  destination.residents.push(move.machine)
  placement[move.machine] = move.to
}

// The machines on a host that this one must stay apart from.
pub fn Board.rivals_on(self, host: Int, machine: Int) -> List<Int> {
  var rivals = List<Int>()
  for group in @memberships[machine] {
    for other in @fleet.apart[group] {
      if @placement[other] == host and other != machine { rivals.push_unique(other) }
    }
  }

  rivals
}

// For each host, whether it holds this machine or one that it must stay apart from.
fn Board.barred_hosts(self, machine: Int) -> List<Bool> {
  claim result.size == @hosts.size and 0 <= machine < @placement.size
  claim every host, is_barred in result {
    is_barred == (host == @placement[machine] or holds_rival(@fleet, @placement, host, machine))
  }

  var is_barred = List.filled(@hosts.size, false)
  for done, group in @memberships[machine] {
    invariant every host in 0..@hosts.size {
      is_barred[host] == any earlier in @memberships[machine][..done] {
        any other in @fleet.apart[earlier] { @placement[other] == host }
      }
    }

    spec before = is_barred
    for at, other in @fleet.apart[group] {
      invariant every host in 0..@hosts.size {
        is_barred[host]
          == (before[host]
            or any earlier in @fleet.apart[group][..at] { @placement[earlier] == host })
      }

      is_barred[@placement[other]] = true
    }
  }

  is_barred[@placement[machine]] = true
  is_barred
}

pub spec fn Board.has_no_place_for(self, machine: Int) -> Bool {
  every host in 0..@hosts.size {
    not (@is_open(host) and may_go(@fleet, @placement, machine, host))
  }
}

// Whether a machine may go to a host as things stand.
pub fn Board.allows(self, machine: Int, host: Int) -> Bool {
  claim result == may_go(@fleet, @placement, machine, host)

  uses = @fleet.machines[machine]
  state = @hosts[host]
  proof rooms_decide(self, machine, host)
  not uses.is_pinned
    and host != @placement[machine]
    and not @fleet.hosts[host].is_draining
    and state.cpu.rise(uses.cpu) <= state.cpu.least
    and state.memory.rise(uses.memory) <= state.memory.least
    and not meets_rival(@memberships, @fleet, @placement, machine, host)
}

// Where a machine could go, from best to worst.
type Tier = host_in_use | empty_host | nowhere

// How well a machine suits a host. Less is better, and the earlier fields count first.
type Fit { tier: Tier, rise: F64, room_left: F64 }

fn Fit.beats(self, other: Fit) -> Bool {
  if @tier != other.tier { return Int(@tier) < Int(other.tier) }
  if @rise != other.rise { @rise < other.rise } else { @room_left < other.room_left }
}

// Returns the open host whose valleys suit the machine best: the one whose peaks would rise least,
// and then the fullest. An empty host is the last resort.
pub fn Board.best_host(self, machine: Int) -> Int? {
  proved require not is_pinned(@fleet, machine)
  claim if result is some(host) { @is_open(host) and may_go(@fleet, @placement, machine, host) }
  claim if result is none { @has_no_place_for(machine) }

  uses = @fleet.machines[machine]
  peaks = @peak_hours[machine]
  is_barred = @barred_hosts(machine)
  var best: Int? = none, best_fit = Fit { tier: :nowhere, rise: 0.0, room_left: 0.0 }
  for host, state in @hosts {
    invariant if best is none {
      best_fit.tier is :nowhere and every tried in 0..host {
        not (@is_open(tried) and may_go(@fleet, @placement, machine, tried))
      }
    }

    proof rooms_decide(self, machine, host)

    // Two lower bounds on the rise come first, so that few hosts have all of their hours read.
    var cpu = state.cpu.rise_at_own_peak(uses.cpu)
    var memory = state.memory.rise_at_own_peak(uses.memory)
    if @fit_that_beats(best_fit, state, cpu, memory) is none { continue }
    if state.is_closed or is_barred[host] or @fleet.hosts[host].is_draining { continue }

    cpu = max(cpu, state.cpu.rise_at(uses.cpu, peaks.cpu))
    memory = max(memory, state.memory.rise_at(uses.memory, peaks.memory))
    if @fit_that_beats(best_fit, state, cpu, memory) is none { continue }

    cpu = state.cpu.rise(uses.cpu)
    memory = state.memory.rise(uses.memory)
    fit = @fit_that_beats(best_fit, state, cpu, memory) else continue
    (best, best_fit) = (host, fit)
  }

  best
}

// The fit of a machine that raises a host's peaks by this much, if there's room and it's better.
inline fn Board.fit_that_beats(
  self,
  best: Fit,
  state: HostState,
  cpu_rise: Int,
  memory_rise: Int,
) -> Fit? {
  if (cpu_rise > state.cpu.least) | (memory_rise > state.memory.least) { return none }
  fit = Fit {
    tier: if state.residents.is_empty() { :empty_host } else { :host_in_use },
    rise: @weigh(cpu_rise, memory_rise) + state.handicap * @handicap_rise,
    room_left: @weigh(state.cpu.least - cpu_rise, state.memory.least - memory_rise),
  }

  if fit.beats(best) { fit } else { none }
}
