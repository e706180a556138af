// A slow and plain version of the rules, written from SPEC.md, and fleets to try them on.

import random
import ./fleet { Fleet, Host, Machine, Resource }
import ./plan { Move, Overload }

pub fn overloads_of(fleet: Fleet, placement: [Int]) -> List<Overload> {
  var overloads = List<Overload>()
  for host in 0..fleet.hosts.size { overloads.append(overloads_on(fleet, placement, host)) }
  overloads
}

pub fn overloads_on(fleet: Fleet, placement: [Int], host: Int) -> List<Overload> {
  has = fleet.hosts[host]
  var overloads = List<Overload>()
  for hour in 0..fleet.machines[0].cpu.size {
    var cpu = 0, memory = 0
    for at, machine in fleet.machines {
      if placement[at] != host { continue }
      cpu += machine.cpu[hour]
      memory += machine.memory[hour]
    }

    for (resource, load, capacity) in [
      (Resource.cpu, cpu, has.cpu),
      (Resource.memory, memory, has.memory),
    ] {
      if load > capacity {
        overloads.push(Overload { host, hour, resource, load, capacity })
      }
    }
  }

  overloads
}

pub fn overloaded_hosts(fleet: Fleet, placement: [Int]) -> Int {
  Set.of(overloads_of(fleet, placement).map(each => each.host)).size
}

pub fn drained_hosts(fleet: Fleet, placement: [Int]) -> List<Int> {
  hosts = List.filled_by(fleet.hosts.size, host => host)
  hosts.filter(host => fleet.hosts[host].is_draining and not placement.has(host))
}

// The placement after a move, or none if the move breaks a rule.
pub fn moved(fleet: Fleet, placement: [Int], move: Move) -> List<Int>? {
  if fleet.machines[move.machine].is_pinned or fleet.hosts[move.to].is_draining { return none }
  if placement[move.machine] != move.from or move.from == move.to { return none }
  for group in fleet.apart {
    if group.has(move.machine) and group.any(other => placement[other] == move.to) { return none }
  }

  var next = copy placement
  next[move.machine] = move.to
  if not overloads_on(fleet, next, move.to).is_empty() { return none }
  next
}

// The placement after a list of moves, none of which may break a rule.
pub fn carried_out(fleet: Fleet, start: [Int], moves: [Move]) -> List<Int> {
  var placement = copy start
  for move in moves {
    placement = moved(fleet, placement, move) else panic("a bad move: {move}")
  }

  placement
}

// Every placement that's one allowed move away.
pub fn neighbors(fleet: Fleet, placement: [Int]) -> List<List<Int>> {
  var found = List<List<Int>>()
  for machine, from in placement {
    for to in 0..fleet.hosts.size {
      if moved(fleet, placement, Move { machine, from, to }) is some(next) { found.push(next) }
    }
  }

  found
}

// The allowed ones among some random moves. They wait for each other far more than a plan's do.
pub fn random_walk(fleet: Fleet, start: [Int], tries: Int, edit rng: random.Rng) -> List<Move> {
  var placement = copy start, walk = List<Move>()
  for _ in 0..tries {
    machine = rng.below(start.size)
    move = Move { machine, from: placement[machine], to: rng.below(fleet.hosts.size) }
    placement = moved(fleet, placement, move) else continue
    walk.push(move)
  }

  walk
}

// An allowed move that would lessen an overload, if there is one.
pub fn helpful_move(fleet: Fleet, placement: [Int]) -> Move? {
  by_host = List.filled_by(fleet.hosts.size, host => overloads_on(fleet, placement, host))
  for machine, from in placement {
    var without = copy placement
    without[machine] = -1
    if overloads_on(fleet, without, from) == by_host[from] { continue }
    for to, overloads in by_host {
      move = Move { machine, from, to }
      if overloads.is_empty() and moved(fleet, placement, move) is not none { return move }
    }
  }

  none
}

// Two hosts in use, of which the second could take all of the first's machines, if there are any.
pub fn mergeable_hosts(fleet: Fleet, placement: [Int]) -> (Int, Int)? {
  used = Set.of(placement)
  for from in used {
    for to in used {
      if can_merge(fleet, placement, from, to) { return (from, to) }
    }
  }

  none
}

fn can_merge(fleet: Fleet, start: [Int], from: Int, to: Int) -> Bool {
  var placement = copy start
  for machine, host in start {
    if host != from { continue }
    placement = moved(fleet, placement, Move { machine, from, to }) else return false
  }

  true
}

// A crowded fleet and a placement of it. Small numbers make ties and exact fits common.
pub fn random_fleet(seed: u64, machine_count: Int, host_count: Int) -> (Fleet, List<Int>) {
  var rng = random.new(seed), fleet = Fleet { machines: [], hosts: [] }, placement = List<Int>()
  hours = 1 + rng.below(3)
  for _ in 0..machine_count {
    fleet.machines.push(Machine {
      cpu: List.filled_by(hours, _ => u32(rng.below(9))),
      memory: List.filled_by(hours, _ => u32(rng.below(5))),
      is_pinned: rng.below(8) == 0,
    })

    placement.push(rng.below(host_count))
  }

  share = machine_count.ceil_div(host_count)
  for _ in 0..host_count {
    fleet.hosts.push(Host {
      cpu: u32(4 * share + rng.below(8)),
      memory: u32(2 * share + rng.below(8)),
    })
  }

  for _ in 0..rng.below(3) {
    size = 2 + rng.below(2)
    fleet.apart.push(List.filled_by(size, _ => rng.below(machine_count)))
  }

  (fleet, placement)
}

// The fewest moves that end every overload, by trying them all, or none if no list does.
pub fn fewest_moves(fleet: Fleet, start: [Int]) -> Int? {
  fewest_moves_until(fleet, start, placement => overloads_of(fleet, placement).is_empty())
}

pub fn fewest_moves_until(fleet: Fleet, start: [Int], is_done: fn([Int]) -> Bool) -> Int? {
  var seen = Set<List<Int>>(), frontier: List<List<Int>> = [copy start], moves = 0
  while not frontier.is_empty() {
    if frontier.any(placement => is_done(placement)) { return moves }
    var next = List<List<Int>>()
    for placement in frontier {
      for neighbor in neighbors(fleet, placement) {
        if seen.has(neighbor) { continue }
        seen.add(neighbor)
        next.push(neighbor)
      }
    }

    frontier = next
    moves += 1
  }

  none
}

// A fleet of up to 70 hosts, 400 machines and 50 hours, with `fill` percent of its capacity in use
// on average. It may have idle machines, hosts that are empty or have no capacity, groups that
// overlap, and amounts near the largest.
pub fn varied_fleet(seed: u64, fill: Int) -> (Fleet, List<Int>) {
  var rng = random.new(seed), fleet = Fleet { machines: [], hosts: [] }
  host_count = 2 + rng.below(one_of(edit rng, [5, 20, 69]))
  machine_count = min(host_count + rng.below(7 * host_count), 400)
  hours = 1 + rng.below(one_of(edit rng, [4, 24, 50]))
  unit = one_of(edit rng, [1, 1, 50, 20_000_000])
  pinned_percent = one_of(edit rng, [0, 5, 30])
  for _ in 0..machine_count {
    size = unit * rng.below(8)
    fleet.machines.push(Machine {
      cpu: peaked_profile(edit rng, hours, size),
      memory: peaked_profile(edit rng, hours, size),
      is_pinned: rng.below(100) < pinned_percent,
    })
  }

  cpu = fleet.machines.sum(machine => machine.cpu.sum(amount => Int(amount))) / hours
  memory = fleet.machines.sum(machine => machine.memory.sum(amount => Int(amount))) / hours
  for _ in 0..host_count {
    percent = if rng.below(20) == 0 { 0 } else { 70 + rng.below(61) }
    fleet.hosts.push(Host {
      cpu: u32.of(cpu * percent / (fill * host_count)) else u32.max_value(),
      memory: u32.of(memory * percent / (fill * host_count)) else u32.max_value(),
    })
  }

  for _ in 0..rng.below(1 + machine_count / 3) {
    size = rng.below(7)
    fleet.apart.push(List.filled_by(size, _ => rng.below(machine_count)))
  }

  used = host_count - rng.below(1 + host_count / 3)
  (fleet, List.filled_by(machine_count, _ => rng.below(used)))
}

fn one_of(edit rng: random.Rng, choices: [Int]) -> Int { choices[rng.below(choices.size)] }

// For a third of the hours, the use is up to four times as high.
fn peaked_profile(edit rng: random.Rng, hours: Int, size: Int) -> List<u32> {
  shift = rng.below(hours)
  List.filled_by(hours, hour => {
    is_peak = 3 * ((hour + shift) % hours) < hours
    u32(rng.below(1 + size * if is_peak { 4 } else { 1 }))
  })
}

// A varied fleet whose overloaded hosts have been enlarged, until their peaks just fit.
pub fn calm_fleet(seed: u64, fill: Int) -> (Fleet, List<Int>) {
  (crowded, placement) = varied_fleet(seed, fill)
  var fleet = crowded
  for each in overloads_of(crowded, placement) {
    edit has = fleet.hosts[each.host]
    load = u32.of(each.load) else return calm_fleet(seed +% 1_000_003, fill)
    match each.resource {
      :cpu => has.cpu = max(has.cpu, load)
      :memory => has.memory = max(has.memory, load)
    }
  }

  (fleet, placement)
}
