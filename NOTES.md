# Notes

## Open questions about the spec
- **May two machines trade hosts at the same instant?** Taken as no, since the list has to be safe
  partway through. Moves happen one at a time, so a swap parks one machine on a third host, and
  costs three moves. Two full hosts with no room anywhere else stay as they are.
- **May a host that's overloaded at noon take a machine that only works at night?** Taken as no.
  After a move, its destination is within capacity in every hour, for both resources.
- **Should machines that are marked apart, but already share a host, be separated?** The spec only
  says that they're never brought together, so no move is spent on parting them.
- **Should hosts be emptied?** The spec regrets wasted hosts, but asks for few moves. So the caller
  chooses, and by default a fleet with no overload is left alone.
- **May consolidation disturb a host that it doesn't empty?** Taken as yes, since that frees more hosts:
  such a host may give up machines to make room for another. The stricter reading would move fewer.

## Rules that must always hold
1. No move overloads its destination in any hour, even partway through the list.
2. A pinned machine stays put.
3. Machines that are marked to stay apart are never brought together, even partway through the list.
4. There are never more moves than the budget allows.
5. Making the listed moves in order gives exactly the placement that's handed back. A refused call
   leaves the placement as it was.
6. Every overload that remains is reported once, with its exact load, and nothing else is.

## Other rules
- A load that equals the capacity isn't an overload.
- A profile with no hours is refused, since a machine of unknown load would seem to fit anywhere.
- A machine that's listed twice in one group isn't kept apart from itself.
- Fewer overloaded hosts count first, then less overload in total, then (when consolidating) fewer
  hosts in use, and then fewer moves. Processor and memory are compared as shares of the fleet's total.
- So a small budget goes to the hosts that take the fewest moves to clear, and the worst of those
  first. What's left lessens the overloads that can't be ended.
- While budget remains, the search never stops if one more allowed move would lessen an overload.
- A machine may be listed in more than one move, and each counts against the budget.
- A machine goes to the host whose peaks it raises least, and to an empty host only as a last resort,
  unless another choice gives a better plan.
- Consolidation empties a host wholly or leaves it alone, and never starts using an empty one.
  A host that stays in use may still take machines, and give some up to make room for them. Relieving
  an overload may start using an empty host, and consolidation may then add to it.
- Asking for consolidation never leaves more hosts overloaded than not asking would.
- The same request always gets the same plan. The search's effort is bounded by counts, not by time.
