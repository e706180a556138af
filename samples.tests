// Short ways to write a fleet in a test.

import ./fleet { Host, Machine }
import ./plan { Move }

// A machine that uses no memory.
pub fn using(cpu: [u32]) -> Machine { Machine { cpu: copy cpu, memory: List.filled(cpu.size, 0) } }

pub fn pinned(cpu: [u32]) -> Machine { Machine { ..using(cpu), is_pinned: true } }

// Hosts with these processor capacities, and 100 of memory each.
pub fn hosts_of(capacities: [u32], draining: [Int] = []) -> List<Host> {
  var hosts = capacities.map(cpu => Host { cpu, memory: 100 })
  for host in draining { hosts[host].is_draining = true }
  hosts
}

pub fn move(machine: Int, from: Int, to: Int) -> Move { Move { machine, from, to } }
