// Hands out moves for a wave in the order of the list, and passes over those that the limits bar.
// A move is named by its position in the list.

import ./plan { Limits, Move }

// A busy host may have thousands of moves, in as many waves, so no wave can afford to look at them
// all. They wait at that host, and come back one by one while it has a place.
//
// Two hosts that are busy by turns would pass all the moves between them back and forth. So moves
// with the same source and destination stand in a line, and only the first of it comes and goes.
pub type Queue {
  moves: [Move],
  limits: Limits,
  lines: Map<(Int, Int), Heap<Int>> = Map(),
  // Each line's first move is either here or waiting. So are some that are no longer first.
  ready: Heap<Int> = Heap(),
  // By host, the moves that it had no place for.
  waiting: List<Heap<Int>>,
  // By host, how many moves of this wave it takes part in.
  parts: List<Int>,
  wave: List<Int> = [],
}

pub fn Queue.new(moves: [Move], host_count: Size, limits: Limits) -> Queue {
  Queue {
    moves,
    limits,
    waiting: List.filled(host_count, Heap<Int>()),
    parts: List.filled(host_count, 0),
  }
}

fn is_earlier(a: Int, b: Int) -> Bool { a < b }

pub fn Queue.offer(edit self, at: Int) {
  edit line = @lines.get_or_insert((@moves[at].from, @moves[at].to), Heap())
  line.push(at, is_earlier)
  if line.peek() == at { @ready.push(at, is_earlier) }
}

// Removes the first move that the limits would let into this wave.
pub fn Queue.take_next(edit self) -> Int? {
  if @limits.at_once > 0 and @wave.size == @limits.at_once { return none }
  while @ready.pop(is_earlier) is some(at) {
    move = @moves[at]
    @recall(move.from)
    @recall(move.to)
    if @lines[(move.from, move.to)].peek() != at { continue }
    host = if @is_full(move.from) { move.from } else { move.to }
    if @is_full(host) {
      @waiting[host].push(at, is_earlier)
      continue
    }

    edit line = @lines[(move.from, move.to)]
    line.pop(is_earlier)
    if line.peek() is some(next) { @ready.push(next, is_earlier) }
    return at
  }

  none
}

// Gives the move that was just taken a place in this wave.
pub fn Queue.book(edit self, at: Int) {
  @wave.push(at)
  @parts[@moves[at].from] += 1
  @parts[@moves[at].to] += 1
}

// Returns the moves that were booked, and begins the next wave.
pub fn Queue.end_wave(edit self) -> List<Int> {
  wave = replace(edit @wave, [])
  for at in wave {
    for host in [@moves[at].from, @moves[at].to] {
      @parts[host] = 0
      @recall(host)
    }
  }

  wave
}

fn Queue.is_full(self, host: Int) -> Bool { @parts[host] == @limits.per_host }

// If the host has a place, brings back the first move that's waiting for one.
fn Queue.recall(edit self, host: Int) {
  if not @is_full(host) and @waiting[host].pop(is_earlier) is some(at) {
    @ready.push(at, is_earlier)
  }
}
