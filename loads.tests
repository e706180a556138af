import ./fleet { Machine }
import ./samples { hosts_of, using }

test "overloads are listed by host, hour and resource, and a full host has none" {
  hungry = Machine { cpu: [5, 6, 0], memory: [0, 101, 102] }
  fleet = Fleet {
    machines: [hungry, using([5, 5, 5]), using([3, 0, 2]), using([4, 4, 4])],
    hosts: hosts_of([6, 0, 10]),
  }

  expect find_overloads(fleet, [2, 2, 0, 0]) == [
    Overload { host: 0, hour: 0, resource: :cpu, load: 7, capacity: 6 },
    Overload { host: 2, hour: 1, resource: :cpu, load: 11, capacity: 10 },
    Overload { host: 2, hour: 1, resource: :memory, load: 101, capacity: 100 },
    Overload { host: 2, hour: 2, resource: :memory, load: 102, capacity: 100 },
  ]
}

test "a load may be larger than any one machine's could be" {
  most = u32.max_value()
  fleet = Fleet { machines: List.filled(3, using([most])), hosts: hosts_of([most]) }
  expect find_overloads(fleet, [0, 0, 0]).map(each => each.load) == [3 * Int(most)]
}
