import random
import ./samples { move }

fn has_place(moves: [Move], wave: [Int], at: Int, limits: Limits) -> Bool {
  (limits.at_once == 0 or wave.size < limits.at_once)
    and [moves[at].from, moves[at].to].all(host => {
      wave.count(other => moves[other].from == host or moves[other].to == host) < limits.per_host
    })
}

test "moves come out of the queue as they would from a scan of the whole list" (seed: u64) {
  var rng = random.new(seed)
  hosts = 2 + rng.below(7)
  limits = Limits { per_host: 1 + rng.below(3), at_once: rng.below(5) }
  moves = List.filled_by(80, machine => {
    from = rng.below(hosts)
    move(machine, from, (from + 1 + rng.below(hosts - 1)) % hosts)
  })

  // Moves are offered in any order, and one that's turned down is offered again later.
  var queue = Queue.new(moves, hosts, limits), is_offered = List.filled(moves.size, false)
  var aside = List.filled_by(moves.size, at => at)
  for _ in 0..100 {
    rng.shuffle(edit aside)
    for at in aside.split_off(rng.below(aside.size + 1)) {
      queue.offer(at)
      is_offered[at] = true
    }

    var wave = List<Int>()
    for at in 0..moves.size {
      if not (is_offered[at] and has_place(moves, wave, at, limits)) { continue }
      expect queue.take_next() == at
      is_offered[at] = false
      if rng.below(3) == 0 {
        aside.push(at)
      } else {
        queue.book(at)
        wave.push(at)
      }
    }

    expect queue.take_next() is none
    expect queue.end_wave() == wave
  }
}
