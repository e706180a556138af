// Groups a workable list of moves into waves. A move is named by its position in the list.

import ./apart { list_memberships }
import ./fleet { Fleet, Machine, is_well_formed }
import ./loads { sum_profiles }
import ./plan { Limits, Move, Wave }
import ./queue { Queue }

pub fn schedule(fleet: Fleet, start: [Int], moves: [Move], limits: Limits) -> List<Wave> {
  proved require is_well_formed(fleet, start), limits.per_host > 0

  job = Job {
    fleet,
    moves,
    limits,
    spaces: list_spaces(fleet, start),
    followers: list_followers(fleet, moves),
  }

  // The first draft has one move in each wave. It may hold a move back for room that turns out not
  // to be needed, so each result is the next draft, until no move can go earlier. This ends, since
  // the first wave that changes gains a move, and only loses some that are listed after that one.
  var draft = List.filled_by(moves.size, at => List.filled(1, at))
  loop {
    waves = refill(job, draft)
    if waves == draft { return waves.map(wave => wave.map(at => moves[at])) }
    draft = waves
  }
}

type Job {
  fleet: read Fleet,
  moves: [Move],
  limits: Limits,
  // What each host has left before any move.
  spaces: List<Space>,
  // For each move, those that can't start until it has finished, however much room there is.
  followers: List<List<Int>>,
}

fn Job.uses(self, at: Int) -> read Machine { @fleet.machines[@moves[at].machine] }

// A move follows its machine's last one, and each one that took a rival away from its destination.
fn list_followers(fleet: Fleet, moves: [Move]) -> List<List<Int>> {
  proved require every group in fleet.apart {
    every member in group { 0 <= member < fleet.machines.size }
  }

  memberships = list_memberships(fleet)
  var followers = List.filled(moves.size, List<Int>()), latest = Map<Int, Int>()

  // By group and host, the departures since the last arrival. That one followed any before them.
  var departures = Map<(Int, Int), List<Int>>()
  for at, move in moves {
    if latest.get(move.machine) is some(earlier) { followers[earlier].push(at) }
    latest[move.machine] = at
    for group in memberships[move.machine] {
      if departures.swap_remove((group, move.to)) is some(rivals) {
        for earlier in rivals { followers[earlier].push(at) }
      }

      departures.get_or_insert((group, move.from), []).push(at)
    }
  }

  followers
}

// What a host has left in each hour.
type Space { cpu: List<Int>, memory: List<Int> }

fn list_spaces(fleet: Fleet, start: [Int]) -> List<Space> {
  proved require is_well_formed(fleet, start)

  cpu = sum_profiles(fleet, start, :cpu)
  memory = sum_profiles(fleet, start, :memory)
  List.filled_by(fleet.hosts.size, host => Space {
    cpu: cpu[host].map(load => fleet.hosts[host].cpu - load),
    memory: memory[host].map(load => fleet.hosts[host].memory - load),
  })
}

fn Space.holds(self, uses: Machine) -> Bool {
  for hour, left in @cpu {
    if uses.cpu[hour] > left or uses.memory[hour] > @memory[hour] { return false }
  }

  true
}

fn Space.is_overloaded(self) -> Bool { @cpu.any(left => left < 0) or @memory.any(left => left < 0) }

fn Space.admit(edit self, uses: Machine) {
  for hour, amount in uses.cpu { @cpu[hour] -= amount }
  for hour, amount in uses.memory { @memory[hour] -= amount }
}

fn Space.release(edit self, uses: Machine) {
  for hour, amount in uses.cpu { @cpu[hour] += amount }
  for hour, amount in uses.memory { @memory[hour] += amount }
}

// A host, while a wave is being filled.
type Traffic {
  // This counts the wave's arrivals, and those that are leaving in it.
  space: Space,
  leaving: List<Int> = [],
  // The moves to come, by their turns, from last to first. Some may have been booked out of turn.
  arrivals: List<Int> = [],
  departures: List<Int> = [],
  // Moves that can't come until another machine has left.
  stalled: List<Int> = [],
}

// A move's turn is its wave in the draft.
type Progress { turn: Int = 0, leaders_left: Int = 0, is_booked: Bool = false }

// Fills one wave after another, each with the first moves of the list that can go in it. The draft
// is a safe way to make all the moves. A move only goes ahead of its turn if the rest of the draft
// stays safe, so whichever move is next in the draft can always start a wave.
fn refill(job: Job, draft: [List<Int>]) -> List<List<Int>> {
  var hosts = job.spaces.map(space => Traffic { space })
  var progress = List.filled(job.moves.size, Progress {})
  for turn, wave in reverse draft {
    for at in wave {
      progress[at].turn = turn
      hosts[job.moves[at].to].arrivals.push(at)
      hosts[job.moves[at].from].departures.push(at)
      for follower in job.followers[at] { progress[follower].leaders_left += 1 }
    }
  }

  var queue = Queue.new(job.moves, hosts.size, job.limits), waves = List<List<Int>>()
  for at, each in progress {
    if each.leaders_left == 0 { queue.offer(at) }
  }

  loop {
    while queue.take_next() is some(at) {
      edit destination = hosts[job.moves[at].to]
      if not destination.can_take(job, progress, at) {
        destination.stalled.push(at)
        continue
      }

      queue.book(at)
      progress[at].is_booked = true
      destination.space.admit(job.uses(at))
      drop_booked(edit destination.arrivals, progress)
      edit source = hosts[job.moves[at].from]
      source.leaving.push(at)
      drop_booked(edit source.departures, progress)
    }

    wave = queue.end_wave()
    if wave.is_empty() { return waves }
    for at in wave {
      edit source = hosts[job.moves[at].from]
      source.space.release(job.uses(at))
      source.leaving.clear()

      // Clearing a host may take thousands of waves, with as many moves waiting for it.
      if not source.space.is_overloaded() {
        while source.stalled.pop() is some(arrival) { queue.offer(arrival) }
      }

      for follower in job.followers[at] {
        progress[follower].leaders_left -= 1
        if progress[follower].leaders_left == 0 { queue.offer(follower) }
      }
    }

    waves.push(wave)
  }
}

fn drop_booked(edit to_come: List<Int>, progress: [Progress]) {
  while to_come.last() is some(at) and progress[at].is_booked { _ = to_come.pop() }
}

// Whether this move fits now, and leaves room for the arrivals whose turns come before its own.
fn Traffic.can_take(self, job: Job, progress: [Progress], at: Int) -> Bool {
  uses = job.uses(at)
  turn = progress[at].turn
  if not @space.holds(uses) { return false }

  // The draft has room for it at its own turn, so the host can only be fuller before a departure.
  if not (@departures.last() is some(first) and progress[first].turn < turn) { return true }
  var space = copy @space, to_come = @arrivals.size
  for departure in @leaving { space.release(job.uses(departure)) }
  for departure in reverse @departures {
    if progress[departure].turn >= turn { break }
    if progress[departure].is_booked { continue }
    while to_come > 0 and progress[@arrivals[to_come - 1]].turn <= progress[departure].turn {
      to_come -= 1
      if not progress[@arrivals[to_come]].is_booked { space.admit(job.uses(@arrivals[to_come])) }
    }

    if not space.holds(uses) { return false }
    space.release(job.uses(departure))
  }

  true
}
