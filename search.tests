import ./audit { plan_for }
import ./model
import ./plan { Limits }
import ./racks { Rack, Site }
import ./samples { hosts_of, move, pinned, using }

test "a fleet with no overload is left alone" {
  fleet = Fleet { machines: [using([9, 1]), using([1, 9])], hosts: hosts_of([10, 10]) }
  expect propose(fleet, [0, 0], 9).is_empty()
  expect propose(Fleet { machines: [], hosts: hosts_of([1]) }, [], 9).is_empty()
}

test "overloads get the budget before consolidation does" {
  machines = [using([1]), pinned([6]), using([6]), pinned([2])]
  fleet = Fleet { machines, hosts: hosts_of([1, 10, 10]) }
  expect propose(fleet, [0, 1, 1, 2], 1, :consolidate) == [move(2, 1, 2)]
}

test "one plan spends its budget on relief, then on a drain, and then on consolidation" {
  var site = Site.of([
    Rack { hosts: 1, capacity: 100, machines: [1] },
    Rack { hosts: 1, capacity: 10, machines: [9, 4] },
    Rack { hosts: 1, capacity: 10, machines: [3], is_draining: true },
    Rack { hosts: 1, capacity: 10, machines: [4, 5] },
  ])

  for machine in [0, 1] { site.fleet.machines[machine].is_pinned = true }
  (a, b, c, d) = (move(2, 1, 0), move(3, 2, 0), move(5, 3, 0), move(4, 3, 0))
  (budget, made) = each((1, 1), (2, 2), (3, 2), (4, 4), (9, 4))
  plan = plan_for(site.fleet, site.placement, budget, :consolidate)
  expect plan.moves == [a, b, c, d].first_items(made) and plan.overloads.is_empty()
  expect if budget == 1 { plan.drained.is_empty() } else { plan.drained == [2] }

  in_waves = plan_for(site.fleet, site.placement, 9, :consolidate, Limits { per_host: 2 })
  expect in_waves.waves == [[a, b], [c, d]]
}

test "a first choice that leaves another host stuck is reconsidered" {
  // The less bulky machine 3 would clear host 1, but would leave it no room for machine 1.
  machines = [pinned([7]), using([6]), using([8]), using([4])]
  fleet = Fleet { machines, hosts: hosts_of([8, 10, 8]), apart: [[1, 2]] }
  var board = Board.new(fleet, [0, 0, 1, 1]), effort = Effort.new()
  relieve_hosts(edit board, edit effort, 9)
  expect Score.of(board, :relieve).overloaded_hosts == 1
  expect propose(fleet, [0, 0, 1, 1], 9) == [move(2, 1, 2), move(1, 0, 1)]
}

test "any fleet with no overload is left alone, even where its peaks only just fit" {
  for seed in 0..100 {
    (fleet, start) = model.calm_fleet(u64(seed), 20 + seed)
    expect propose(fleet, start, Int.max_value()).is_empty()
  }
}

// How many hosts are still overloaded after a plan with this goal.
fn overloaded_after(fleet: Fleet, start: [Int], goal: Goal) -> Int {
  model.overloaded_hosts(fleet, model.carried_out(fleet, start, propose(fleet, start, 9_999, goal)))
}

test "asking for consolidation never leaves more hosts overloaded" {
  for seed in 0..300 {
    (fleet, start) = model.random_fleet(u64(seed), 4 + seed % 9, 3 + seed % 5)
    expect overloaded_after(fleet, start, :consolidate) <= overloaded_after(fleet, start, :relieve)
  }
}

test "consolidation's dead ends don't cost the retry that clears one more host" {
  set_time_limit(120s)
  (fleet, start) = model.varied_fleet(479, 49)
  expect overloaded_after(fleet, start, each(Goal.all)) == 5
}
