// Why a shortened list is still workable. A slot is a move, or the gap where one was dropped.

part of shortcuts

// The placement after the first `count` slots.
spec fn after_slots(start: [Int], slots: [Move?], count: Int) -> [Int] {
  decreases count
  claim result.size == start.size

  if not (0 < count <= slots.size) { return start }
  before = after_slots(start, slots, count - 1)
  if slots[count - 1] is some(move) { after_move(before, move) } else { before }
}

spec fn are_allowed(fleet: Fleet, start: [Int], slots: [Move?]) -> Bool {
  every at, slot in slots {
    if slot is some(move) { is_allowed(fleet, after_slots(start, slots, at), move) }
  }
}

spec fn is_last_move(slots: [Move?], machine: Int, position: Int) -> Bool {
  0 <= position < slots.size and every at in position..slots.size {
    if slots[at] is some(move) { (move.machine == machine) == (at == position) }
  }
}

spec fn are_bounds(slots: [Move?], last_departure: [Int], last_arrival: [Int]) -> Bool {
  every at, slot in slots {
    if slot is some(move) {
      at <= (last_departure.get(move.from) else -1) and at <= (last_arrival.get(move.to) else -1)
    }
  }
}

// The second list is workable, and does what the first one and then the move would.
spec fn stands_for(fleet: Fleet, start: [Int], slots: [Move?], move: Move, next: [Move?]) -> Bool {
  are_allowed(fleet, start, next)
    and after_slots(start, next, next.size)
      == after_move(after_slots(start, slots, slots.size), move)
}

// The one move that does what two do. A round trip needs none.
spec fn direct(first: Move, second: Move) -> Move? {
  if first.from == second.to { none } else { some(Move { ..second, from: first.from }) }
}

spec fn joined(slots: [Move?], earlier: Int, slot: Move?, is_early: Bool) -> [Move?] {
  if is_early {
    slots.with_item_at(earlier, slot) + [none]
  } else {
    slots.with_item_at(earlier, none) + [slot]
  }
}

proof fn append(fleet: Fleet, start: [Int], slots: [Move?], move: Move) {
  require are_allowed(fleet, start, slots),
    is_allowed(fleet, after_slots(start, slots, slots.size), move)
  claim stands_for(fleet, start, slots, move, slots + [some(move)])
}

// Between its two moves, the machine now waits at its destination if it goes early, and otherwise
// at its source. Nothing else is anywhere new.
proof fn join(
  fleet: Fleet,
  start: [Int],
  slots: [Move?],
  earlier: Int,
  first: Move,
  second: Move,
  is_early: Bool,
) {
  spec last = after_slots(start, slots, slots.size)

  require are_allowed(fleet, start, slots), is_allowed(fleet, last, second)
  require is_last_move(slots, second.machine, earlier), slots[earlier] == some(first)
  require every at in earlier + 1..slots.size {
    if slots[at] is some(move) {
      if is_early { move.from != second.to } else { move.to != first.from }
    }
  }

  spec next = joined(slots, earlier, direct(first, second), is_early)
  claim stands_for(fleet, start, slots, second, next)

  spec waits_at = if is_early { second.to } else { first.from }
  one_machine_differs(start, slots, next, earlier, second.machine, waits_at, slots.size)
  if is_early { only_fills(fleet, start, slots, earlier + 1, second.to) }
  prove every at, slot in next {
    if slot is some(move) { is_allowed(fleet, after_slots(start, next, at), move) }
  } by {
    spec move = slot else first
    spec now = after_slots(start, next, at)
    if at == earlier or at == slots.size {
      fewer_machines_weigh_less(fleet, after_move(now, move), after_move(last, second), move.to)
    } else if at > earlier {
      spec was = after_slots(start, slots, at)
      prove is_allowed(fleet, was, move)
        and after_slots(start, slots, at + 1) == after_move(was, move)
      if move.to == waits_at {
        // This newcomer was still there when the second move was allowed.
        prove last[move.machine] == second.to

        // So the two can share a host.
        prove not must_stay_apart(fleet, second.machine, move.machine)
        fewer_machines_weigh_less(fleet, after_move(now, move), after_move(last, second), move.to)
      } else {
        fewer_machines_weigh_less(fleet, after_move(now, move), after_move(was, move), move.to)
      }
    }
  }
}

proof fn one_machine_differs(
  start: [Int],
  a: [Move?],
  b: [Move?],
  earlier: Int,
  machine: Int,
  host: Int,
  count: Int,
) {
  require is_last_move(a, machine, earlier),
    earlier < count <= min(a.size, b.size),
    0 <= machine < start.size
  require every at in earlier + 1..count { a[at] == b[at] }
  require after_slots(start, b, earlier + 1)
    == after_slots(start, a, earlier + 1).with_item_at(machine, host)
  decreases count
  claim every at in earlier + 1..count + 1 {
    after_slots(start, b, at) == after_slots(start, a, at).with_item_at(machine, host)
  }

  if count > earlier + 1 {
    one_machine_differs(start, a, b, earlier, machine, host, count - 1)
  }
}

// If nothing leaves a host from some slot on, whatever is there at any point is there at the end.
proof fn only_fills(fleet: Fleet, start: [Int], slots: [Move?], from: Int, host: Int) {
  require are_allowed(fleet, start, slots), 0 <= from <= slots.size
  require every at in from..slots.size {
    if slots[at] is some(move) { move.from != host }
  }

  decreases slots.size - from
  claim every at in from..slots.size + 1 {
    every machine in 0..start.size {
      if after_slots(start, slots, at)[machine] == host {
        after_slots(start, slots, slots.size)[machine] == host
      }
    }
  }

  if from < slots.size {
    only_fills(fleet, start, slots, from + 1, host)
    prove every machine in 0..start.size {
      if after_slots(start, slots, from)[machine] == host {
        after_slots(start, slots, from + 1)[machine] == host
      }
    }
  }
}

proof fn fewer_machines_weigh_less(fleet: Fleet, fewer: [Int], more: [Int], host: Int) {
  require fewer.size == more.size
  require every machine in 0..fewer.size {
    if fewer[machine] == host { more[machine] == host }
  }

  claim every hour in 0..fleet.hours() {
    every resource: Resource {
      load_of(fleet, fewer, host, hour, resource) <= load_of(fleet, more, host, hour, resource)
    }
  }
}

proof fn close_gaps(fleet: Fleet, start: [Int], slots: [Move?], count: Int) {
  require are_allowed(fleet, start, slots), 0 <= count <= slots.size
  decreases count

  spec moves = slots[..count].filter_map(move => move)
  claim is_workable(fleet, start, moves)
  claim after_moves(start, moves) == after_slots(start, slots, count)

  if count > 0 { close_gaps(fleet, start, slots, count - 1) }
}
