// Fleets of many like hosts, whose best plan is known from the way that they're built.

import random
import ./fleet { Fleet, Host }
import ./peaks
import ./plan { Goal, Plan }
import ./samples { using }

// Hosts with the same processor capacity, and machines of these sizes on each. There's one hour.
pub data Rack { hosts: Int, capacity: Int, machines: List<Int> = [], is_draining: Bool = false }

pub data Site { fleet: Fleet, placement: List<Int> }

pub fn Site.of(racks: [Rack]) -> Site {
  var fleet = Fleet { machines: [], hosts: [] }, placement = List<Int>()
  for rack in racks {
    for _ in 0..rack.hosts {
      placement.grow_by(rack.machines.size, fleet.hosts.size)
      fleet.machines.append(rack.machines.map(size => using([u32(size)])))
      fleet.hosts.push(Host { cpu: u32(rack.capacity), memory: 10, is_draining: rack.is_draining })
    }
  }

  Site { fleet, placement }
}

// The same site, with its hosts and its machines in a random order.
pub fn Site.renumbered(self, seed: u64) -> Site {
  var rng = random.new(seed), site = copy self
  var hosts = List.filled_by(@fleet.hosts.size, host => host)
  var machines = List.filled_by(@placement.size, machine => machine)
  rng.shuffle(edit hosts)
  rng.shuffle(edit machines)
  for was, host in hosts { site.fleet.hosts[host] = @fleet.hosts[was] }
  for was, machine in machines {
    site.fleet.machines[machine] = @fleet.machines[was]
    site.placement[machine] = hosts[@placement[was]]
  }

  site.fleet.apart = @fleet.apart.map(group => group.map(was => machines[was]))
  site
}

// Asks for a plan, and leaves the site as it would be afterward.
pub fn Site.rebalance(edit self, budget: Int = 1_000_000, goal: Goal = :relieve) -> Plan {
  peaks.rebalance(@fleet, edit @placement, budget, goal)
}
