# Notes

## Open questions about the spec
None.

## Rules that must always hold
1. No move overloads its destination in any hour, even partway through the list.
2. A pinned machine stays put.
3. Machines that are marked to stay apart are never brought together, even partway through the list.
4. There are never more moves than the budget allows.
5. Making the listed moves in order gives exactly the placement that's handed back. A refused call
   leaves the placement as it was.
6. Every overload that remains is reported once, with its exact load, and nothing else is.
7. Whichever moves of a wave are running, finished or failed, no destination is overloaded in any hour,
   and no machines that are marked to stay apart have been brought together.
8. No wave exceeds either limit. `PerHost` counts a host's departures and arrivals together, and
   `AtOnce` counts the wave's moves.
9. Asking for waves never adds, drops or alters a move, and never changes the final placement or the
   report. The waves, joined in order, are the list of moves, so rules 1 to 6 hold of that order too.
10. No move goes to a host that's marked `Drain`, even partway through the list.
11. `Drained` lists exactly the marked hosts that end up with no machine, in rising order. That includes
    any that were empty already, whatever the budget.
12. Draining adds neither moves nor time to a request with no marked host.

## Other rules
- A load that equals the capacity isn't an overload.
- An overloaded host takes nothing, even a machine that only works in its quiet hours.
- No plan depends on two machines trading hosts at one instant, with waves or without. A swap parks one
  machine on a third host, and costs three moves. Two full hosts with no room elsewhere stay as they are.
- No move is spent on parting machines that are marked apart but already share a host.
- A capacity of 0 is only a capacity, and doesn't put a host out of service. A machine with no load in
  any hour fits there, so it may stay or be sent there, even if the host is empty. The mark is the way to
  keep a host out of service.
- A profile with no hours is refused, since a machine of unknown load would seem to fit anywhere.
- A machine that's listed twice in one group isn't kept apart from itself.
- Fewer overloaded hosts count first, then less overload in total, then more drained hosts, then fewer
  machines on marked hosts, then (when consolidating) fewer hosts in use, and then fewer moves. Processor
  and memory are compared as shares of the fleet's total.
- So a small budget goes to the hosts that take the fewest moves to clear, and the worst of those
  first. What's left lessens the overloads that can't be ended.
- While budget remains, the search never stops if one more allowed move would lessen an overload.
- A machine may be listed in more than one move, and each counts against the budget.
- A machine goes to the host whose peaks it raises least, and to an empty host only as a last resort,
  unless another choice gives a better plan.
- Consolidation is optional. By default, a fleet with no overload and nothing to drain is left alone.
- Consolidation empties a host wholly or leaves it alone, and never starts using an empty one.
  A host that stays in use may still take machines, and give some up to make room for them. Relieving
  an overload may start using an empty host, and consolidation may then add to it.
- Consolidation tries every host that holds no pinned machine, however many others can't be emptied.
- A lightly used large host is filled instead of emptied where that frees more hosts within the budget.
  README.md has the rule and its limit.
- Asking for consolidation never leaves more hosts overloaded than not asking would.
- The same request always gets the same plan. The search's effort is bounded by counts, not by time.

### Draining
- Every machine that may leave a marked host is moved off it, idle ones too, even if nothing is overloaded
  and consolidation isn't asked for.
- A pinned machine stays on a marked host, the others leave, and the host isn't in `Drained`.
- Destinations are chosen, and room is made, as for an overload. So a drain may start using an empty host.
- The budget goes to overloads first, then to draining, and then to consolidation. Overloads that can't use
  it hold up neither of those, however many there are.
- Draining starts with the marked hosts that take the fewest moves to empty, counting the moves that make
  room. Hosts that the search can't empty with any budget come last.
- A drain needn't finish in one plan. Where it can't, the machines that need no room made leave first.
- While budget remains, the search never stops if one more allowed move would take a machine off a marked
  host.

### Waves
- A wave's moves start together and finish in any order. The next wave starts when all have finished.
- `PerHost` 0 asks for no waves, and `AtOnce` 0 is no limit. A negative value of either is refused, and
  so is `AtOnce` above 0 with `PerHost` 0. No wave is empty, so a plan with no moves has no waves.
- A machine that's migrating counts in full on both hosts. Each destination has room for all that it
  holds as the wave starts, plus all of the wave's arrivals.
- No machine arrives where one that it must stay apart from is present, leaving or also arriving.
- A machine moves at most once in a wave, and its moves keep their order.
- No move could be put in an earlier wave, with the others left where they are, and still keep these
  rules and both limits. So a move may overtake one that's listed before it.
- Where moves compete for a place in a wave, the one that comes first without waves gets it (but see
  the known limits). Within a wave, moves keep that order too. With `AtOnce` 1, the order is the same
  as without waves.
- A move isn't held back for an earlier one that can't start yet, unless it would take room that the
  earlier one needs. So a move of draining or consolidation may run before a move of relief that's
  waiting. It may even use spare room on the same host, so that the relief also waits for a departure.
- Whatever the limits, waves add at most two seconds to a plan of 35,000 moves for 100,000 machines (but
  see the known limits).

## Known limits, which the owner has accepted
- A call has no deadline and can't be canceled, and some fleets take minutes (README.md, Speed).
- To make room, the search looks at the 12 likeliest hosts for each machine, and displaces machines two
  deep. A host that turns out to be full of stuck machines gives its place to another. But where room has
  to be made two deep, only those that the plan itself has filled do, and ten others can hide a cure.
- Relief, draining and consolidation each stop making room once they've wasted some 300,000 dead ends in a
  call. Work that's kept isn't counted, and neither is another stage's.
- Once putting the quickest hosts first has used that up, those that need room made are taken as they come.
- Hopeless hosts can still hide work of their own stage. Some 300 hopeless overloads can hide a cure of
  five moves, and between 1,000 and 2,000 one of two moves. Some 400 marked hosts that can't be emptied can
  hide a drain that needs room made, and some 50 one that can only be partly done.
- Draining also stops making room for a host's machines once that has failed for 100 of them. So a drain
  that's left unfinished may have been possible.
- Consolidation may not find the fewest hosts (README.md, Consolidate).
- A later move can make an earlier one needless, and the earlier one stays in the list. On small crowded
  fleets that's about one move in 1,600.
- Rarely, a move that lessens an overload spoils a cure of two moves, or a budget that's just enough
  drains fewer hosts than it could.
- On a large crowded fleet, a second call may gain more although the first had budget left.
- The waves may not be the fewest possible.
- Waves may add more than two seconds where thousands of swaps go by way of one spare host: about four
  seconds for 5,000 swaps with 168 hours.
- Of two moves to one host, the later may get the room in a wave, if the first was held back for a still
  earlier move. That's about one plan in tens of thousands on small crowded fleets. Every other rule for
  waves still holds there.
