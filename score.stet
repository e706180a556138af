// Ranks the plans that the search has found for one request.

import ./board { Board }
import ./plan { Goal }

// Less is better, and the earlier fields count first.
pub type Score {
  overloaded_hosts: Int,
  excess: F64,
  // The draining hosts that aren't empty, and the machines on them.
  undrained_hosts: Int = 0,
  undrained_machines: Int = 0,
  hosts_in_use: Int,
  moves: Int,
}

pub fn Score.of(board: Board, goal: Goal) -> Score {
  undrained = board.placement.filter(host => board.fleet.hosts[host].is_draining)
  Score {
    overloaded_hosts: board.hosts.count(state => state.is_overloaded()),
    excess: board.weigh(
      board.hosts.sum(state => state.cpu.excess()),
      board.hosts.sum(state => state.memory.excess()),
    ),
    undrained_hosts: Set.of(undrained).size,
    undrained_machines: undrained.size,
    hosts_in_use: match goal {
      :relieve => 0
      :consolidate => board.hosts.count(state => not state.residents.is_empty())
    },
    moves: board.moves.size,
  }
}

pub fn Score.beats(self, other: Score) -> Bool {
  if @overloaded_hosts != other.overloaded_hosts {
    return @overloaded_hosts < other.overloaded_hosts
  }

  if @excess != other.excess { return @excess < other.excess }
  (@undrained_hosts, @undrained_machines, @hosts_in_use, @moves)
    < (other.undrained_hosts, other.undrained_machines, other.hosts_in_use, other.moves)
}
