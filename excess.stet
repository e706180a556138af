// Describes a host's overloads as a cover problem.

import ./board { Board }
import ./cover { Need, Offer }
import ./fleet { Fleet, Resource }
import ./plan { is_pinned }

// What a host has to shed, and what each machine that may leave it would give.
pub data Excess { needs: List<Need>, offers: List<Offer> }

pub spec fn Excess.spares_pinned(self, fleet: Fleet) -> Bool {
  every offer in @offers { not is_pinned(fleet, offer.machine) }
}

// With a guest, this is what the host would have to shed in order to take that machine.
pub fn Excess.of(board: Board, host: Int, guest: Int? = none) -> Excess {
  claim result.spares_pinned(board.fleet)

  state = board.hosts[host]
  var needs = List<Need>(), slots = List<(Resource, Size)>()
  for resource in Resource.all {
    room = if resource is :cpu { state.cpu.by_hour[..] } else { state.memory.by_hour[..] }
    weight = if resource is :cpu { board.cpu_weight } else { board.memory_weight }
    for hour, left in room {
      var amount = -left
      if guest is some(machine) {
        amount += board.fleet.machines[machine].profile(resource)[hour]
      }

      if amount <= 0 { continue }
      needs.push(Need { amount, weight })
      slots.push((resource, hour))
    }
  }

  var offers = List<Offer>()
  for machine in state.residents {
    uses = board.fleet.machines[machine]
    if uses.is_pinned { continue }
    amounts = slots.map(((resource, hour)) => Int(uses.profile(resource)[hour]))
    offers.push(Offer { machine, amounts, bulk: board.bulk(machine) })
  }

  Excess { needs, offers }
}

pub fn Excess.total(self) -> F64 { @needs.sum(need => F64(need.amount) * need.weight) }

// Stops counting on machines that turned out to have nowhere to go.
pub fn Excess.rule_out(edit self, stuck: Set<Int>) {
  @offers.retain(offer => not stuck.has(offer.machine))
}
