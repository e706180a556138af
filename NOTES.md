# Notes

## Open questions about the spec
None.

## Rules that must always hold
1. No move overloads its destination in any hour, even partway through the list, and whichever moves of
   a wave are running, finished or failed. So each destination has room for all that it holds as a wave
   starts, plus all of that wave's arrivals.
2. A pinned machine stays put.
3. Machines of one `Apart` group are never brought together, even partway through the list or a wave. So
   none arrives where another of its group is present, leaving or also arriving.
4. There are never more moves than the budget allows.
5. Making the listed moves in order gives exactly the placement that's handed back. A refused call
   leaves the placement as it was.
6. Every overload that remains is reported once, with its exact load, and nothing else is.
7. No move goes to a host that's marked `Drain`, even partway through the list.
8. `Drained` lists exactly the marked hosts that end up with no machine, in rising order. That includes
   any that were empty already, whatever the budget.
9. No wave exceeds either limit. `PerHost` counts a host's departures and arrivals together, and
   `AtOnce` counts the wave's moves.
10. Asking for waves never adds, drops or alters a move, and never changes the final placement or the
    report. The waves, joined in order, are the list of moves, so the rules above hold of that order too.

## Other rules
These are the ones that neither SPEC.md nor README.md gives. README.md also has the known limits, which
the owner has accepted.

### Requests and moves
- A profile with no hours is refused, since a machine of unknown load would seem to fit anywhere.
- A machine that's listed twice in one group isn't kept apart from itself.
- No move is spent on parting machines of one group that already share a host.
- A load that equals the capacity isn't an overload.
- An overloaded host takes nothing, even a machine that only works in its quiet hours.
- A machine may be listed in more than one move, and each counts against the budget.
- No plan depends on two machines trading hosts at one instant, with waves or without. A swap parks one
  machine on a third host, and costs three moves. Two full hosts with no room elsewhere stay as they are.

### Which plan is chosen
- The same request always gets the same plan. The search's effort is bounded by counts, not by time.
- Fewer overloaded hosts count first, then less overload in total, then more drained hosts, then fewer
  machines on marked hosts, then (when consolidating) fewer hosts in use, and then fewer moves. Processor
  and memory are compared as shares of the fleet's total.
- A small budget goes to the overloaded hosts that take the fewest moves to clear, and the worst of those
  first. What's left lessens the overloads that can't be ended. Overloads that can't use the budget hold
  up neither draining nor consolidation, however many there are.
- A machine goes to the host whose peaks it raises least, and to an empty host only as a last resort,
  unless another choice gives a better plan.
- The moves that make room count toward how quick a marked host is to empty. Hosts that the search can't
  empty with any budget come last. Where a drain can't finish, the machines that need no room made leave
  first.
- Consolidation tries every host that holds no pinned machine, however many others can't be emptied. It
  may add to a host that was empty until relief started using it.

### Waves
- A move isn't held back for an earlier one that can't start yet, unless it would take room that the
  earlier one needs. So a move of draining or consolidation may run before a move of relief that's
  waiting. It may even use spare room on the same host, so that the relief also waits for a departure.
- Whatever `PerHost` and `AtOnce` are, waves add at most two seconds to a plan of 35,000 moves for 100,000
  machines. The one exception is among the known limits.
