# Notes

## Open questions about the spec
- **May two machines trade hosts at the same instant?** Taken as no, since the list has to be safe
  partway through. Moves happen one at a time, so a swap parks one machine on a third host, and
  costs three moves. Two full hosts with no room anywhere else stay as they are.
- **May a host that's overloaded at noon take a machine that only works at night?** Taken as no.
  After a move, its destination is within capacity in every hour, for both resources.
- **Should machines that are marked apart, but already share a host, be separated?** The spec only
  says that they're never brought together, so no move is spent on parting them.
- **Should hosts be emptied?** The spec regrets wasted hosts, but asks for few moves. So the caller
  chooses, and by default a fleet with no overload is left alone.
- **May consolidation disturb a host that it doesn't empty?** Taken as yes, since that frees more hosts:
  such a host may give up machines to make room for another. The stricter reading would move fewer.
- **Does a capacity of 0 mean that a host is out of service?** Taken as no, since the spec has no such
  state. A machine with no load in any hour fits there, so it may stay, or even be sent there while the
  host still holds others. The alternative is a flag on a host that bars every arrival.
- **How long may a call take?** The spec gives no limit, so there's no deadline and no way to cancel,
  and some fleets take minutes (README.md, Speed). A deadline would make plans depend on the machine.
- **How hard should the search try to make room?** It looks at the 12 likeliest hosts for each machine,
  displaces machines two deep, and stops making room after 300,000 dead ends in a call. So 12 hosts whose
  machines are all stuck, or some 2,000 hopeless hosts elsewhere, can hide a cure that takes two moves.
  Higher limits would clear more hosts, and take longer.
- **Is a rare needless move acceptable?** Taken as yes. A later move can make an earlier one unnecessary,
  and the earlier one stays in the list. On small crowded fleets that's about one move in 1,600. The
  alternative is a last pass that tries the list without each move.

## Rules that must always hold
1. No move overloads its destination in any hour, even partway through the list.
2. A pinned machine stays put.
3. Machines that are marked to stay apart are never brought together, even partway through the list.
4. There are never more moves than the budget allows.
5. Making the listed moves in order gives exactly the placement that's handed back. A refused call
   leaves the placement as it was.
6. Every overload that remains is reported once, with its exact load, and nothing else is.

## Other rules
- A load that equals the capacity isn't an overload.
- A profile with no hours is refused, since a machine of unknown load would seem to fit anywhere.
- A machine that's listed twice in one group isn't kept apart from itself.
- Fewer overloaded hosts count first, then less overload in total, then (when consolidating) fewer
  hosts in use, and then fewer moves. Processor and memory are compared as shares of the fleet's total.
- So a small budget goes to the hosts that take the fewest moves to clear, and the worst of those
  first. What's left lessens the overloads that can't be ended.
- While budget remains, the search never stops if one more allowed move would lessen an overload.
- A machine may be listed in more than one move, and each counts against the budget.
- A machine goes to the host whose peaks it raises least, and to an empty host only as a last resort,
  unless another choice gives a better plan.
- Consolidation empties a host wholly or leaves it alone, and never starts using an empty one.
  A host that stays in use may still take machines, and give some up to make room for them. Relieving
  an overload may start using an empty host, and consolidation may then add to it.
- Consolidation tries every host that holds no pinned machine, however many others can't be emptied.
- Asking for consolidation never leaves more hosts overloaded than not asking would.
- The same request always gets the same plan. The search's effort is bounded by counts, not by time.
