// Chooses the fewest machines whose leaving would clear a host's overloads. This is a set cover
// problem: a greedy pass finds a cover, and a short search then looks for a smaller one.

// Past these, the search seldom beats the greedy pass.
const max_searched_size = 12
const max_search_steps = 2_000

// One overload. The weight makes amounts of different resources comparable.
pub data Need { amount: Int, weight: F64 }

// What one machine's leaving would free for each need. Of two that help equally, the less bulky is
// chosen, since it's easier to place.
pub data Offer { machine: Int, amounts: List<Int>, bulk: F64 }

pub fn Offer.helps(self) -> Bool { @amounts.any(amount => amount > 0) }

// Whether all of the offers together meet every need.
pub fn can_cover(needs: [Need], offers: [Offer]) -> Bool {
  reachable(needs, offers) == needs.map(need => need.amount)
}

// Returns few machines that meet as much of each need as all of them would, the most helpful first.
pub fn choose(needs: [Need], offers: [Offer]) -> List<Int> {
  claim every machine in result {
    any offer in offers { offer.machine == machine }
  }

  goal = reachable(needs, offers)
  var ranked = List<Ranked>()
  for at, offer in offers {
    gain = gain_of(offer, needs, goal)
    if gain > 0.0 { ranked.push(Ranked { at, gain, bulk: offer.bulk }) }
  }

  ranked.sort_with(is_better)
  var chosen = without_spares(offers, goal, choose_greedily(needs, offers, goal, ranked))

  // The greedy pass never misses a cover of one.
  if 2 < chosen.size <= max_searched_size {
    var search = Search.new(offers, ranked.map(each => each.at), goal)
    while search.find_smaller_than(chosen.size) is some(smaller) { chosen = smaller }
  }

  chosen.map(at => offers[at].machine)
}

// The part of each need that the offers can meet.
fn reachable(needs: [Need], offers: [Offer]) -> List<Int> {
  var totals = List.filled(needs.size, 0)
  for offer in offers { add(edit totals, offer, 1) }
  for i, need in needs { totals[i] = min(totals[i], need.amount) }
  totals
}

fn add(edit totals: [Int], offer: Offer, sign: Int) {
  for i, amount in offer.amounts { totals[i] += sign * amount }
}

fn gain_of(offer: Offer, needs: [Need], unmet: [Int]) -> F64 {
  var gain = 0.0
  for i, amount in offer.amounts { gain += F64(min(amount, max(unmet[i], 0))) * needs[i].weight }
  gain
}

type Ranked { at: Int, gain: F64, bulk: F64 }

fn is_better(a: Ranked, b: Ranked) -> Bool {
  if a.gain != b.gain { return a.gain > b.gain }
  if a.bulk != b.bulk { a.bulk < b.bulk } else { a.at < b.at }
}

// Gains only shrink, so an offer whose gain hasn't changed since it was ranked is still the best.
fn choose_greedily(needs: [Need], offers: [Offer], goal: [Int], ranked: [Ranked]) -> List<Int> {
  var unmet = copy goal, chosen = List<Int>(), waiting = Heap<Ranked>()
  for each in ranked { waiting.push(each, is_better) }
  while unmet.any(amount => amount > 0) and waiting.pop(is_better) is some(top) {
    gain = gain_of(offers[top.at], needs, unmet)
    if gain == top.gain {
      chosen.push(top.at)
      add(edit unmet, offers[top.at], -1)
    } else if gain > 0.0 {
      waiting.push(Ranked { ..top, gain }, is_better)
    }
  }

  chosen
}

// Drops each offer that the others have made unnecessary.
fn without_spares(offers: [Offer], goal: [Int], chosen: [Int]) -> List<Int> {
  var unmet = copy goal, kept = List<Int>()
  for at in chosen { add(edit unmet, offers[at], -1) }
  for at in reverse chosen {
    add(edit unmet, offers[at], 1)
    if unmet.all(amount => amount <= 0) { continue }
    add(edit unmet, offers[at], -1)
    kept.push(at)
  }

  kept.reversed()
}

// A depth-first search through the combinations of offers.
type Search {
  offers: [Offer],
  order: List<Int>,
  // For each position in the order, the most that any offer from there on gives to each need.
  most_from: List<List<Int>>,
  unmet: List<Int>,
  steps_left: Int = max_search_steps,
}

fn Search.new(offers: [Offer], take order: List<Int>, goal: [Int]) -> Search {
  var most_from = order.map(at => offers[at].amounts)
  for position in reverse 1..order.size {
    for i in 0..goal.size {
      most_from[position - 1][i] = max(most_from[position - 1][i], most_from[position][i])
    }
  }

  Search { offers, order, most_from, unmet: copy goal }
}

fn Search.find_smaller_than(edit self, size: Int) -> List<Int>? {
  (try @complete(0, size - 1)).reversed()
}

// Returns at most `picks` offers from this position on that meet what's unmet, last first.
fn Search.complete(edit self, from: Int, picks: Int) -> List<Int>? {
  if @unmet.all(amount => amount <= 0) { return some([]) }
  for position in from..@order.size {
    if @steps_left == 0 or not @is_in_reach(position, picks) { return none }
    @steps_left -= 1
    at = @order[position]
    add(edit @unmet, @offers[at], -1)
    var rest = @complete(position + 1, picks - 1)
    add(edit @unmet, @offers[at], 1)
    if edit rest is some(found) {
      found.push(at)
      return rest
    }
  }

  none
}

fn Search.is_in_reach(self, position: Int, picks: Int) -> Bool {
  for i, most in @most_from[position] {
    if @unmet[i] > picks * most { return false }
  }

  true
}
