# peaks

A library, written in Stet and called from Go, that places virtual machines on hosts by their hourly
loads. Given each machine's processor and memory use by hour, the hosts' capacities and the current
placement, it ends overloads by fitting one machine's peaks into others' valleys, with as few moves
as it can find. It rewrites the placement, lists the moves in a safe order, and reports the overloads
that remain.

## Build it and try it
You need Stet, Go 1.23 or later, and a C compiler for cgo.

    stet release peaks.stet --lib c -o hosts/go/peaks/lib
    cd hosts/go
    go run ./demo
    go run ./demo -machines 2000 -hosts 100 -fill 0.6 -budget 1000 -consolidate
    go test ./...

To use it in your own module, once it's built:

    go mod edit -require example.com/peaks@v0.0.0 -replace example.com/peaks=PATH/TO/hosts/go

## Call it
Import `example.com/peaks/peaks`.

```go
fleet := peaks.Fleet{
	Machines: []peaks.Machine{ // Two hours: noon and midnight.
		{CPU: []uint32{7, 1}, Memory: []uint32{4, 4}, Pinned: true},
		{CPU: []uint32{7, 1}, Memory: []uint32{4, 4}},
		{CPU: []uint32{1, 7}, Memory: []uint32{4, 4}},
	},
	Hosts: []peaks.Host{{CPU: 10, Memory: 16}, {CPU: 10, Memory: 16}},
	Apart: [][]int{{0, 2}},
}
placement := []int{0, 0, 1} // Host 0 needs 14 at noon.

plan, err := peaks.Rebalance(fleet, placement, peaks.Options{Budget: 5})
if err != nil {
	log.Fatal(err)
}
fmt.Printf("%+v %v\n", plan, placement)
// Output: {Moves:[{Machine:1 From:0 To:1}] Overloads:[] Waves:[]} [0 1 1]
```

- Make the moves in order, each after the one before has finished. It's safe to stop partway. If one
  fails, don't skip it, since later moves may need its room: plan again from where the machines are.
- Amounts are `uint32` in units of your choice, such as millicores and MiB. Profiles may cover any
  number of hours, as long as all cover the same.
- `Budget: 0` only reports overloads. `Consolidate: true` spends what's left of the budget on
  emptying hosts. A host with no capacity is drained of every machine that has load and can leave.
- A malformed request gives `ErrInvalid`. If the library runs out of memory or meets a bug, you get
  `ErrStopped`. Either way the placement is left as it was. The library sets no limit of its own on
  memory, so if Go runs out first, or the system kills the process for using too much, that ends it as usual.

## What's proved, and what's tested
These are proved of every plan that the Stet library returns:
- No move leaves its destination overloaded in any hour. At no point in the list has a new overload
  appeared, or an old one grown.
- Pinned machines stay put, and machines marked to stay apart are never brought together.
- There are no more moves than the budget, and they lead exactly to the rewritten placement.
- Every remaining overload is listed once, with its exact load, and nothing else is.
- Either the budget is used up, or no single allowed move would lessen an overload that remains.
- If you ask for consolidation, either the budget is used up, or no host's last machine may go to another
  host that's in use.
- A fleet with no overload is left alone, unless you ask for consolidation. If you do, nothing in such
  a fleet goes to a host that was empty, and a plan with any moves empties at least one host.

It's also proved that:
- A request is refused just when it's malformed, and then nothing is changed.
- The search only proposes moves that keep the rules, and joining two moves keeps them too. Each plan is
  still counted and replayed before it's returned, but those checks are proved to pass.
- In any fleet, an attempt to empty a host either empties it or is wholly taken back, and sends nothing
  to a host that was empty when that round of consolidation began.

The proofs are about calls that return, and stop at the Stet library's edge. These are only tested:
- **That the search ends, and doesn't panic.** Plans are compared with a plain model on drawn fleets of
  up to 400 machines, 70 hosts and 50 hours.
- **That the plan is a good one:** that its moves gain anything in an overloaded fleet, and that it
  clears what takes several moves to clear, uses few moves, empties many hosts, and follows the
  preferences in NOTES.md. The search is a heuristic, so an overload in the report may have been
  avoidable. Of 940 crowded fleets of eight machines that an exhaustive search can clear, it clears 896,
  and 880 by the fewest moves possible. The other 44 take three moves or more.
- **That consolidation** leaves no host that one other could take over whole, given the budget. Also that
  it takes a machine from a host that stays in use only to make room for another, and never leaves more
  hosts overloaded than a plan without it.
- **The Go package,** which converts the arguments and the result. Its tests carry out plans for up to
  100,000 machines, and for loads past 2^32. They check the moves and the report with their own sums,
  and that callers at the same time get the same plan.
- **That `ErrStopped` leaves the placement as it was.** The tests have the library run out of memory
  at many points of a call, and link a stand-in that spoils the placement and then panics.

## Speed
These are the demo's fleets, with an unlimited budget, on one core of a server. Fill is the share of
all processors in use in the busiest hour. A call can't be canceled.

| Machines | Hosts | Hours | Fill | Result | Time |
|-:|-:|-:|-:|-|-:|
| 2,000 | 100 | 24 | 95% | 54 hosts cleared by 89 moves | 0.03 s |
| 100,000 | 5,000 | 24 | 90% | 2,200 hosts cleared by 3,336 moves | 0.3 s |
| 100,000 | 5,000 | 168 | 85% | 1,794 hosts cleared by 2,618 moves | 0.8 s |
| 100,000 | 5,000 | 24 | 60% | consolidated onto 3,220 hosts | 3 s |
| 100,000 | 5,000 | 24 | 90% | cleared, and consolidated onto 4,627 hosts | 5 s |
| 100,000 | 5,000 | 24 | 110% | 2,174 of 4,094 hosts cleared | 10 s |
| 1,000,000 | 50,000 | 24 | 90% | 22,409 hosts cleared by 33,730 moves | 31 s |

Each machine that's tried is compared with every host, so the time grows with both counts. Consolidating
100,000 machines from 25,000 hosts takes 50 s. The slowest fleet that's known is a chain, in which each
host can only be cleared once the next has been. That time grows with the cube of its length, and 4,000
hosts take a minute.

## Where things are
| Files | Job |
|-|-|
| peaks.stet | The one export, and its claims |
| fleet.stet, plan.stet, harm.stet | The request, the answer, and the rules that the claims use |
| loads.stet, apart.stet, replay.stet | The proved sums, report and check |
| search.stet, relief.stet, consolidate.stet | Which hosts the search works on, and in what order |
| evict.stet, excess.stet, cover.stet, shortcuts.stet | Which machines move, and how room is made |
| board.stet, room.stet, leeway.stet | The search's working state, where a machine fits best, and where room could be made |
| proofs/ | Lemmas for board.stet and shortcuts.stet, and proofs that `stet prove` saved |
| hosts/go | The Go package, its tests and the demo |
| hosts/buggy.stet | A library that panics, for test/buggy.sh |
