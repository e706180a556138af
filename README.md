# peaks

A library, written in Stet and called from Go, that places virtual machines on hosts by their hourly
loads. Given each machine's processor and memory use by hour, the hosts' capacities and the current
placement, it ends overloads by fitting one machine's peaks into others' valleys, with as few moves
as it can find. It rewrites the placement, lists the moves in a safe order, and reports the overloads
that remain. If you ask, it also drains hosts for maintenance, and groups the moves into waves that can
run side by side.

## Build it and try it
You need Stet, Go 1.23 or later, and a C compiler for cgo.

    stet release peaks.stet --lib c -o hosts/go/peaks/lib
    cd hosts/go
    go run ./demo
    go run ./demo -machines 2000 -hosts 100 -fill 0.6 -budget 1000 -consolidate
    go run ./demo -machines 2000 -hosts 100 -fill 0.6 -budget 1000 -consolidate -per-host 2 -at-once 50
    go run ./demo -fill 0.6 -drain 0,1
    go test ./...

To use it in your own module, once it's built:

    go mod edit -require example.com/peaks@v0.0.0 -replace example.com/peaks=PATH/TO/hosts/go

## Call it
Import `example.com/peaks/peaks`.

```go
fleet := peaks.Fleet{
	Machines: []peaks.Machine{ // Two hours: noon and midnight.
		{CPU: []uint32{7, 1}, Memory: []uint32{4, 4}, Pinned: true},
		{CPU: []uint32{7, 1}, Memory: []uint32{4, 4}},
		{CPU: []uint32{1, 7}, Memory: []uint32{4, 4}},
	},
	Hosts: []peaks.Host{{CPU: 10, Memory: 16}, {CPU: 10, Memory: 16}},
	Apart: [][]int{{0, 2}},
}
placement := []int{0, 0, 1} // Host 0 needs 14 at noon.

plan, err := peaks.Rebalance(fleet, placement, peaks.Options{Budget: 5})
if err != nil {
	log.Fatal(err)
}
fmt.Printf("%+v %v\n", plan, placement)
// Output: {Moves:[{Machine:1 From:0 To:1}] Overloads:[] Waves:[] Drained:[]} [0 1 1]
```

- Without waves, make the moves in order, each after the one before has finished. It's safe to stop
  partway. If one fails, don't skip it, since later moves may need its room: plan again from where the
  machines are.
- Amounts are `uint32` in units of your choice, such as millicores and MiB. Profiles may cover any
  number of hours, as long as all cover the same.
- `Budget: 0` only reports. `Consolidate: true` spends what's left of the budget on emptying hosts.
- A malformed request gives `ErrInvalid`. If the library runs out of memory or meets a bug, you get
  `ErrStopped`. Either way the placement is left as it was. The library sets no limit of its own on
  memory, so if Go runs out first, or the system kills the process for using too much, that ends it as usual.

### Consolidate
Consolidation empties the hosts with the fewest machines first. If the hosts in use differ in size, it also
tries starting with the smallest, and sending their machines only to larger ones. It keeps the better plan.
So a lightly used large host is filled instead of emptied where that frees more hosts within the budget.

Consolidation never starts using an empty host, so put a machine on a new one if you want it filled.

### Drain a host
Set a host's `Drain`, and leave its capacity as it is. It takes nothing, and the plan moves its machines
off, idle ones too, even if nothing is overloaded. The plan's `Drained` lists the marked hosts that are
empty after the last move, in rising order, including any that were empty already.

**Power off the hosts in `Drained` only once every move has succeeded.** If one fails, plan again.

- Destinations are chosen, and room is made, as for an overload. So an empty host may come into use.
  Keep a host marked for as long as it's off, or it looks like any other empty one. A capacity of 0 won't
  do instead, since an idle machine may still be sent there.
- The budget goes to overloads first, then to draining, and then to consolidation. Draining starts with
  the hosts that take the fewest moves to empty, and needn't finish in one plan.
- A pinned machine stays put, and so does one for which no room is found. Its host's other machines still
  leave, but the host isn't in `Drained`.

### Run moves side by side
Set `PerHost`, and the plan also has `Waves`. A wave's moves start together and finish in any order.
Start the next wave when all of them have finished.

**If a move fails, let its wave end, and plan again from where the machines are.** Don't start the next
wave, since it may need the room that the failed move was to leave.

- `PerHost` is the most moves of one wave that a host may take part in, leaving and arriving counted
  together. With 0, the default, no waves are planned.
- `AtOnce` is the most moves in one wave, and 0 means no limit. A negative value of either, or `AtOnce`
  above 0 with `PerHost` 0, gives `ErrInvalid`.
- Waves change only the order of the moves. `Moves` is then the waves joined in order.
- A migrating machine counts in full on both hosts, so the room that it leaves is free from the next wave.
- No move waits idly, so one may overtake another. Where moves compete for a place, the one that's first
  without waves is favored, so relief comes before draining and consolidation.

## What's proved, and what's tested
These are proved of every plan that the Stet library returns. What's said of a move or a wave holds as
long as all those before it have succeeded.
- No move leaves its destination overloaded in any hour. At no point in the list has a new overload
  appeared, or an old one grown.
- Pinned machines stay put, and machines marked to stay apart are never brought together. Two that already
  share a host may be left there, and the plan doesn't report them.
- There are no more moves than the budget, and they lead exactly to the rewritten placement.
- Every remaining overload is listed once, with its exact load, and nothing else is.
- No move goes to a marked host, even partway through the list.
- `Drained` lists exactly the marked hosts that end up with no machine, in rising order.
- A plan never stops with budget left if one more allowed move would lessen an overload, or take a
  machine off a marked host.
- If you ask for consolidation, it also never stops with budget left if a host's only machine could go to
  another host that's in use.
- A fleet with no overload, and no unpinned machine on a marked host, is left alone unless you ask for
  consolidation. If you do, nothing in such a fleet goes to a host that was empty, and a plan with any
  moves empties at least one host.

It's also proved that:
- A request is refused just when it's malformed, and then nothing is changed.
- A plan without waves always passes the last check of its moves and its budget, which every call makes.
- In any fleet, consolidation only keeps its moves for a host if they empty it, and never starts using an
  empty host. But an overload or a drain may use the freed host later in the same plan, so read the final
  placement to see which hosts are empty.

The code that fills the waves isn't proved. Its answer is checked on every call, and a bad one would give
`ErrStopped`. It's proved that waves which pass that check keep the first list above, and that:
- Whichever moves of a wave are running, finished or failed, no destination is overloaded in any hour,
  and no machines marked to stay apart have been brought together.
- No wave is empty, exceeds either limit or moves a machine twice, and the waves joined in order are the
  list of moves.
- Each machine makes the same moves as without waves, in the same order. The final placement and the
  report are the same too.

The proofs are about calls that return, and stop at the Stet library's edge. These are only tested:
- **That the search ends, and doesn't panic.** Plans are compared with a plain model on drawn fleets of
  up to 400 machines, 70 hosts and 50 hours.
- **That the plan is a good one:** that its moves gain anything where there's an overload or a host to
  drain. Also that it clears what takes several moves to clear, uses few moves, empties many hosts, and
  follows the preferences in NOTES.md. The search is a heuristic, so an overload in the report may have
  been avoidable. Of 940 crowded fleets of eight machines that an
  exhaustive search can clear, it clears 896, and 880 by the fewest moves possible.
- **That consolidation** leaves no host that one other could take over whole, given the budget. Also that
  it takes a machine from a host that stays in use only to make room for another, and never leaves more
  hosts overloaded than a plan without it. And that it fills large hosts where that frees more.
- **That a drain is a good one:** that the budget goes to overloads before it and to consolidation after
  it, that the quickest hosts come first, and that room is made. Of 692 fleets of eight machines in which
  an exhaustive search can drain a host, it drains one in 668, even with a budget of just the fewest
  moves. So a marked host that isn't in `Drained` may have been possible to empty.
- **That size alone doesn't starve a plan.** Fleets that are built from a known best plan get it, at drawn
  sizes and numberings, with up to 500 hosts that need room made, or 3,000 hopeless overloads beside a drain.
  The known limits say what can still hide a cure or a drain.
- **That waves are found, and are good ones:** that they pass their check, that no move could be in an
  earlier wave, that the first move is favored, and that a wave's moves keep their order, as all do with
  `AtOnce` 1. They're compared with a plain model, on drawn plans and on random lists of moves. Of two
  moves to the same host, the later one may rarely get the room (see the known limits), so only fixed cases test that.
- **The Go package,** which converts the arguments and the result. Its tests carry out plans for up to
  100,000 machines, and for loads past 2^32. They check the moves, the waves and both reports with their
  own sums, and that callers at the same time get the same plan.
- **That `ErrStopped` leaves the placement as it was.** The tests have the library run out of memory
  at many points of a call, and link a stand-in that spoils the placement and then panics.

## Speed
These are the demo's fleets, with an unlimited budget, on one core of a server. Fill is the share of
all processors in use in the busiest hour.

| Machines | Hosts | Hours | Fill | Result | Time |
|-:|-:|-:|-:|-|-:|
| 2,000 | 100 | 24 | 95% | 54 hosts cleared by 89 moves | 0.03 s |
| 100,000 | 5,000 | 24 | 90% | 2,200 hosts cleared by 3,336 moves | 0.3 s |
| 100,000 | 5,000 | 168 | 85% | 1,794 hosts cleared by 2,618 moves | 0.8 s |
| 100,000 | 5,000 | 24 | 60% | consolidated onto 3,220 hosts | 3 s |
| 100,000 | 5,000 | 24 | 90% | cleared, and consolidated onto 4,613 hosts | 4 s |
| 100,000 | 5,000 | 24 | 110% | 2,298 of 4,094 hosts cleared | 10 s |
| 100,000 | 5,000 | 24 | 60% | 1,667 hosts marked, and all 609 with no pinned machine drained | 2 s |
| 1,000,000 | 50,000 | 24 | 90% | 22,409 hosts cleared by 33,730 moves | 31 s |

Waves add about 0.1 s to the 35,622 moves of the fourth row, which take 16 waves with `PerHost` 2. With
168 hours they add about half a second. Tests hold them to two seconds on plans where a few hosts have all
the moves.

Each machine that's tried is compared with every host, so the time grows with both counts. Consolidating
100,000 machines from 25,000 hosts takes about a minute. The slowest fleet that's known is a chain, in which each
host can only be cleared once the next has been. That time grows with the cube of its length, and 4,000
hosts take a minute.

Relief, draining and consolidation each have their own bound on effort, so on a crowded fleet their times
add up. The sixth row takes about twice as long with a tenth of its hosts marked and consolidation too.

## Known limits
None of these makes a plan unsafe. They say where it may do less than was possible, or take long.

**The plan may not be the best one.**
- On a large crowded fleet, a second call may gain more although the first had budget left. If work
  remains, call again until a plan has no moves.
- Rarely, a move that lessens an overload rules out two moves that would have ended it, or a budget that's
  just enough drains fewer hosts than it could.
- A later move can make an earlier one needless, and the earlier one stays in the list. On small crowded
  fleets that's about one move in 1,600.
- Consolidation may not find the fewest hosts. It chooses between its two orders once for the whole fleet,
  so a tight budget might do better by filling some large hosts and emptying others. A host's size is its
  share of the fleet's processors plus its share of the memory, even if only one of them is scarce.

**The search only tries so hard to make room.** It counts its effort in *dead ends*, such as a machine that
fits nowhere, or a host on which no room could be made for it.
- To make room for a machine, it looks at the 12 likeliest hosts, and goes *two deep*: a machine that makes
  way may displace others in its turn, but those have to fit somewhere as things stand. A host that turns
  out to be full of machines that can't leave gives its place among the 12 to another. But where room has
  to be made two deep, only the hosts that the plan itself has filled do that, and ten others can keep the
  search from finding one that would work.
- Relief, draining and consolidation each stop making room once they've wasted some 300,000 dead ends in a
  call. Work that's kept isn't counted, and neither is the waste of the other two. If putting the quickest
  hosts first uses that up, the hosts that need room made are then taken as they come.
- So overloads that no move can lessen may use up the effort that another overload needed. With some 300
  such hosts, the search can miss one that five moves would clear, and with between 1,000 and 2,000, one
  that two moves would.
- In the same way, some 400 marked hosts that can't be emptied can make it miss a drain that needs room
  made. Some 50 are enough if that drain can only be partly done.
- Draining also stops making room for a host's machines once that has failed for 100 of them. So a drain
  that's left unfinished may have been possible.

**The waves may not be the best ones.**
- They may not be the fewest possible.
- Of two moves to one host, the later may get the room in a wave, if the first was held back for a still
  earlier move. That's about one plan in tens of thousands on small crowded fleets. Every other rule for
  waves still holds there.

**A call may be slow.**
- It has no deadline and can't be canceled, and some fleets take minutes (see [Speed](#speed)).
- Waves may add more than two seconds where thousands of swaps go by way of one spare host: about four
  seconds for 5,000 swaps with 168 hours.

## Where things are
| Files | Job |
|-|-|
| peaks.stet | The one export, and its claims |
| fleet.stet, plan.stet, harm.stet | The request, the answer, and the rules that the claims use |
| wave_rules.stet, wave_harm.stet | The rules for waves |
| loads.stet, apart.stet, replay.stet, wave_check.stet | The proved sums, report and checks |
| search.stet, relief.stet, drain.stet, consolidate.stet | Which hosts the search works on, and in what order |
| stamina.stet | How much effort each part of the search may waste |
| evict.stet, excess.stet, cover.stet, shortcuts.stet | Which machines move, and how room is made |
| board.stet, room.stet, leeway.stet, jams.stet | The search's working state, where a machine fits best, and where room could be made |
| waves.stet, queue.stet | Which moves go in which wave |
| proofs/ | Lemmas for board.stet, shortcuts.stet and wave_check.stet, and proofs that `stet prove` saved |
| hosts/go | The Go package, its tests and the demo |
| slow/sizes.sh | The Go tests of large fleets at many more sizes, which the gate doesn't run |
| hosts/buggy.stet | A library that panics, for test/buggy.sh |
