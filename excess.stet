// Describes a host's overloads as a cover problem.

import ./board { Board }
import ./cover { Need, Offer }
import ./fleet { Fleet, Resource }
import ./plan { adds_to_overload, is_overloaded, is_pinned }

// What a host has to shed, and what each machine that may leave it would give.
pub data Excess { needs: List<Need>, offers: List<Offer> }

pub spec fn Excess.spares_pinned(self, fleet: Fleet) -> Bool {
  every offer in @offers { not is_pinned(fleet, offer.machine) }
}

pub spec fn Excess.counts_on(self, machine: Int) -> Bool {
  any offer in @offers {
    offer.machine == machine and any amount in offer.amounts { amount > 0 }
  }
}

// With a guest, this is what the host would have to shed in order to take that machine.
pub fn Excess.of(board: Board, host: Int, guest: Int? = none) -> Excess {
  claim result.spares_pinned(board.fleet)

  // No machine that could help is overlooked.
  claim every machine, home in board.placement {
    if home == host
        and not is_pinned(board.fleet, machine)
        and adds_to_overload(board.fleet, board.placement, machine) {
      result.counts_on(machine)
    }
  }

  state = board.hosts[host]
  var needs = List<Need>(), slots = List<(Resource, Size)>()
  for at, resource in Resource.all {
    invariant every done in Resource.all[..at] {
      has_overloads(slots, board, host, done, board.fleet.hours())
    }

    room = if resource is :cpu { state.cpu.by_hour[..] } else { state.memory.by_hour[..] }
    weight = if resource is :cpu { board.cpu_weight } else { board.memory_weight }
    for hour, left in room {
      invariant every done in Resource.all[..at] {
        has_overloads(slots, board, host, done, board.fleet.hours())
      }

      invariant has_overloads(slots, board, host, resource, hour)

      var amount = -left
      if guest is some(machine) {
        amount += board.fleet.machines[machine].profile(resource)[hour]
      }

      if amount <= 0 { continue }
      needs.push(Need { amount, weight })
      slots.push((resource, hour))
    }
  }

  prove every hour in 0..board.fleet.hours() {
    every resource: Resource {
      if is_overloaded(board.fleet, board.placement, host, hour, resource) {
        any slot in slots { slot.0 == resource and slot.1 == hour }
      }
    }
  }

  var offers = List<Offer>()
  for seat, machine in state.residents {
    invariant every done in state.residents[..seat] {
      if not is_pinned(board.fleet, done) and adds_to_overload(board.fleet, board.placement, done) {
        any offer in offers {
          offer.machine == done and any amount in offer.amounts { amount > 0 }
        }
      }
    }

    uses = board.fleet.machines[machine]
    if uses.is_pinned { continue }
    amounts = slots.map(((resource, hour)) => Int(uses.profile(resource)[hour]))
    prove if adds_to_overload(board.fleet, board.placement, machine) {
      any amount in amounts { amount > 0 }
    }

    offers.push(Offer { machine, amounts, bulk: board.bulk(machine) })
  }

  Excess { needs, offers }
}

// The slots include each of the first hours in which the host is short of this resource.
spec fn has_overloads(
  slots: [(Resource, Size)],
  board: Board,
  host: Int,
  resource: Resource,
  hours: Int,
) -> Bool {
  every hour in 0..hours {
    if is_overloaded(board.fleet, board.placement, host, hour, resource) {
      any slot in slots { slot.0 == resource and slot.1 == hour }
    }
  }
}

pub fn Excess.total(self) -> F64 { @needs.sum(need => F64(need.amount) * need.weight) }

pub fn Excess.can_be_lessened(self) -> Bool { @offers.any(offer => offer.helps()) }

// Those of the machines on offer that no open host has room for.
pub fn Excess.stuck_machines(self, board: Board) -> Set<Int> {
  proved require @spares_pinned(board.fleet)
  claim every machine in result { board.has_no_place_for(machine) }

  var stuck = Set<Int>()
  for offer in @offers {
    if board.best_host(offer.machine) is none { stuck.add(offer.machine) }
  }

  stuck
}

// Stops counting on machines that turned out to have nowhere to go.
pub fn Excess.rule_out(edit self, stuck: Set<Int>) {
  claim every offer in @offers {
    any was in old @offers { was.machine == offer.machine }
  }

  claim every machine: Int {
    if (old self).counts_on(machine) { @counts_on(machine) or stuck.has(machine) }
  }

  @offers.retain(offer => not stuck.has(offer.machine))
}
