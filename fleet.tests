import ./samples { hosts_of, using }

fn two_machines() -> Fleet {
  Fleet { machines: [using([1, 2]), using([3, 4])], hosts: hosts_of([5, 5]) }
}

test "a sound fleet is accepted, and so is an empty one" {
  Fleet { ..two_machines(), apart: [[0, 1], [], [1, 1]] }.validate([1, 0])
  Fleet { machines: [], hosts: [] }.validate([])
}

test "profiles have to cover the same hours, and at least one" {
  var fleet = two_machines()
  fleet.machines[1].memory.push(0)
  expect fleet.validate([0, 0]) fails :uneven_profile(1)
  fleet.machines[1] = Machine { cpu: [1], memory: [1, 1] }
  expect fleet.validate([0, 0]) fails :uneven_profile(1)
  fleet.machines = [using([])]
  expect fleet.validate([0]) fails :no_hours
}

test "each machine has to be on a host that exists" {
  expect two_machines().validate([0]) fails :wrong_placement_size
  expect two_machines().validate([0, 0, 0]) fails :wrong_placement_size
  expect two_machines().validate([0, each(-1, 2)]) fails :unknown_host(1)
}

test "a group has to name machines that exist" {
  fleet = Fleet { ..two_machines(), apart: [[0, 1], [0, each(-1, 2)]] }
  expect fleet.validate([0, 1]) fails :unknown_machine(1)
}
