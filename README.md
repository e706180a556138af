# peaks

Reserving every virtual machine's peak demand all day wastes hosts, since machines peak at different
hours. This library plans migrations that fit one machine's peaks into the quiet hours of others. It's
written in Stet, and a controller in Go calls it.

You pass each machine's processor and memory use by hour, the hosts' capacities, where each machine is
now, and a *budget*, which is the most moves that you'll allow. The library looks for *overloads*, which
are hours in which a host's machines need more than it has, and ends them with as few moves as it can
find. It rewrites the placement, lists the moves in a safe order, and reports the overloads that remain.
Monitoring the machines and moving them is left to you.

If you ask, it also empties the hosts that you choose, packs the machines onto fewer hosts, and groups
the moves into waves that can run side by side.

## Build it and try it
You need Stet, Go 1.23 or later, and a C compiler for cgo. The first command builds the library. The demo
makes up a fleet of machines and hosts, and prints a plan for it.

    stet release peaks.stet --lib c -o hosts/go/peaks/lib
    cd hosts/go
    go run ./demo
    go run ./demo -fill 0.6 -drain 0,1
    go run ./demo -machines 2000 -hosts 100 -fill 0.6 -budget 1000 -consolidate
    go run ./demo -machines 2000 -hosts 100 -fill 0.6 -budget 1000 -consolidate -per-host 2 -at-once 50

## Call it
Once the library is built, save this as main.go in a new folder.

```go
package main

import (
	"fmt"
	"log"

	"example.com/peaks/peaks"
)

func main() {
	fleet := peaks.Fleet{
		Machines: []peaks.Machine{ // Two hours: noon and midnight.
			{CPU: []uint32{7, 1}, Memory: []uint32{4, 4}, Pinned: true}, // This one may not move.
			{CPU: []uint32{7, 1}, Memory: []uint32{4, 4}},
			{CPU: []uint32{1, 7}, Memory: []uint32{4, 4}},
		},
		Hosts: []peaks.Host{{CPU: 10, Memory: 16}, {CPU: 10, Memory: 16}},
		Apart: [][]int{{0, 2}}, // Machines 0 and 2 may not be brought together.
	}
	placement := []int{0, 0, 1} // Each machine's host. Host 0 needs 14 at noon, and has 10.

	plan, err := peaks.Rebalance(fleet, placement, peaks.Options{Budget: 5})
	if err != nil {
		log.Fatal(err)
	}
	for _, move := range plan.Moves {
		fmt.Printf("Move machine %d from host %d to host %d.\n", move.Machine, move.From, move.To)
	}
	fmt.Printf("The placement is then %v, with %d overloads.\n", placement, len(plan.Overloads))
}
```

Set `PEAKS` to the full path of this repository, and run these commands in that folder.

```sh
go mod init controller
go mod edit -require example.com/peaks@v0.0.0 -replace example.com/peaks="$PEAKS/hosts/go"
go run .
```

The program prints:

```text
Move machine 1 from host 0 to host 1.
The placement is then [0 1 1], with 0 overloads.
```

- Make the moves in order, each after the one before has finished, unless you've asked for waves. It's
  safe to stop partway. If one fails, don't skip it, since later moves may need its room: plan again from
  where the machines are.
- Machines, hosts and hours count from 0. Amounts are `uint32` in units of your choice, such as millicores
  and MiB. There may be any number of hours, as long as every machine has the same.
- With `Budget: 0`, a call only reports.
- A malformed request gives `ErrInvalid`. If the library runs out of memory or meets a bug, you get
  `ErrStopped`. Either way the placement is left as it was. The library sets no limit of its own on
  memory, so if Go runs out first, or the system kills the process for using too much, that ends it as usual.

The budget goes first to *relief*, which is ending or lessening overloads. A host is *cleared* once it has
none left. If a machine has to leave and fits nowhere, the plan *makes room* by moving others out of its
way first. What's left of the budget goes to draining, and then to consolidation.

### Drain a host
To empty a host for maintenance, set its `Drain`, and leave its capacity as it is. This page calls that a
*marked* host. It takes nothing, and the plan moves its machines off, idle ones too, even if nothing is
overloaded. The plan's `Drained` lists the marked hosts that are empty after the last move, in rising
order, including any that were empty already.

**Power off the hosts in `Drained` only once every move has succeeded.** If one fails, plan again.

- Destinations are chosen, and room is made, as for an overload. So an empty host may come into use.
- Keep a host marked for as long as it's off, or it looks like any other empty one. A capacity of 0 won't
  do instead. A machine with no load in any hour fits there, so it may stay or be sent there, even if the
  host is empty.
- Draining starts with the hosts that take the fewest moves to empty, and needn't finish in one plan.
- A pinned machine stays put, and so does one for which no room is found. Its host's other machines still
  leave, but the host isn't in `Drained`.

### Consolidate onto fewer hosts
Set `Consolidate` in the options, and the plan also empties as many other hosts as it can. Each is emptied
wholly or not at all. A host that stays in use may take machines, and give some up to make room for them.

Consolidation starts with the hosts that have the fewest machines. If the hosts in use differ in size, it
also tries a second order, which starts with the smallest and sends their machines only to larger ones. It
keeps the better plan. So a lightly used large host is filled instead of emptied where that frees more
hosts within the budget.

It never starts using an empty host, so put a machine on a new one if you want it filled. An idle one will do.

### Run moves side by side
Set `PerHost` in the options, and the plan also has `Waves`. A wave's moves start together and finish in
any order. Start the next wave when all of them have finished.

**If a move fails, let its wave end, and plan again from where the machines are.** Don't start the next
wave, since it may need the room that the failed move was to leave.

- `PerHost` is the most moves of one wave that a host may take part in, leaving and arriving counted
  together. With 0, the default, no waves are planned.
- `AtOnce` is the most moves in one wave, and 0 means no limit. A negative value of either, or `AtOnce`
  above 0 with `PerHost` 0, gives `ErrInvalid`.
- Waves change only the order of the moves. `Moves` is then the waves joined in order, and a plan with no
  moves has no waves.
- A migrating machine counts in full on both hosts, so the room that it leaves is free from the next wave.
- No move could safely be in an earlier wave, within the limits and with the others left where they are.
  So one move may overtake another.
- Where moves compete for a place in a wave, the one that's first without waves is favored, so relief
  comes before draining and consolidation. A wave's moves keep that order too, and with `AtOnce` 1, all
  of the moves do.

## What's proved, and what's tested
Stet checks a proof for every possible input, while a test only tries some. To run them all, use
`stet prove --thorough` and then `stet test --thorough --scripts`, which includes the Go tests.

### Proved
These hold of every plan that the Stet library returns. What's said of a move or a wave holds as long as
all those before it have succeeded.
- No move leaves its destination overloaded in any hour. At no point in the list has a new overload
  appeared, or an old one grown.
- Pinned machines stay put, and machines of one `Apart` group are never brought together. Two that already
  share a host may be left there, and the plan doesn't report them.
- There are no more moves than the budget, and they lead exactly to the rewritten placement.
- Every remaining overload is listed once, with its exact load, and nothing else is.
- No move goes to a marked host, even partway through the list.
- `Drained` lists exactly the marked hosts that end up with no machine, in rising order.
- A plan never stops with budget left if one more allowed move would lessen an overload, or take a
  machine off a marked host.
- If you ask for consolidation, it also never stops with budget left if a host's only machine could go to
  another host that's in use.
- A fleet with no overload, and no unpinned machine on a marked host, is left alone unless you ask for
  consolidation. If you do, nothing in such a fleet goes to a host that was empty, and a plan with any
  moves empties at least one host.

It's also proved that:
- A request is refused just when it's malformed, and then nothing is changed.
- Every call ends by checking its own moves and their number, and a plan without waves always passes.
- In any fleet, consolidation only keeps its moves for a host if they empty it, and never starts using an
  empty host. But an overload or a drain may use the freed host later in the same plan, so read the final
  placement to see which hosts are empty.

### Checked on every call
The code that fills the waves isn't proved. Its answer is checked on every call, and a bad one would give
`ErrStopped`. It's proved that waves which pass that check keep the first list above, and that:
- Whichever moves of a wave are running, finished or failed, no destination is overloaded in any hour,
  and no machines of one `Apart` group have been brought together.
- No wave is empty, exceeds either limit or moves a machine twice, and the waves joined in order are the
  list of moves.
- Each machine makes the same moves as without waves, in the same order. The final placement and the
  report are the same too.

### Only tested
The proofs are about calls that return, and don't cover the Go code. These are only tested:
- **The search ends, and doesn't panic.** Its plans are checked against a *model*, which is a slow and
  plain version of the rules, on random fleets of up to 400 machines, 70 hosts and 50 hours.
- **The plan is a good one.** Its moves gain something where there's an overload or a host to drain. It
  clears what takes several moves to clear, uses few moves, empties many hosts, and follows the preferences
  in NOTES.md. The search doesn't try everything, so an overload in the report may have been avoidable. Of
  940 crowded fleets of eight machines that an exhaustive search can clear, it clears 896, and 880 by the
  fewest moves possible.
- **Consolidation does its job.** Given the budget, it leaves no host that one other could take over whole,
  and it fills large hosts where that frees more. It takes a machine from a host that stays in use only to
  make room for another, and never leaves more hosts overloaded than a plan without it.
- **A drain is a good one.** The budget goes to overloads before it and to consolidation after it, the
  quickest hosts come first, and room is made. Of 692 fleets of eight machines in which an exhaustive search
  can drain a host, it drains one in 668, even with a budget of just the fewest moves. So a marked host that
  isn't in `Drained` may have been possible to empty.
- **The search doesn't give up just because a fleet is large.** Fleets that are built around a known best
  plan get it, at random sizes and with their hosts in a random order. They have up to 500 hosts that need
  room made, or a host to drain beside 3,000 whose overloads no move can lessen.
- **Waves are found, and are good ones.** They pass their check, and their moves are placed and ordered as
  described above. They're checked against a model, on random plans and random lists of moves. Which of two
  moves to the same host gets the room is only tested by fixed cases (see [Known limits](#known-limits)).
- **The Go package converts the arguments and the result correctly.** Its tests carry out plans for up to
  100,000 machines, and for loads past 2^32. They check the moves, the waves and both reports with their
  own sums, and that callers at the same time get the same plan.
- **`ErrStopped` leaves the placement as it was.** The tests have the library run out of memory at many
  points of a call, and link a stand-in that spoils the placement and then panics.

## Speed
These are the demo's fleets, with an unlimited budget, on one core of a server. Fill is the share of
all processors in use in the busiest hour.

| Machines | Hosts | Hours | Fill | Result | Time |
|-:|-:|-:|-:|-|-:|
| 2,000 | 100 | 24 | 95% | 54 hosts cleared by 89 moves | 0.03 s |
| 100,000 | 5,000 | 24 | 90% | 2,200 hosts cleared by 3,336 moves | 0.3 s |
| 100,000 | 5,000 | 168 | 85% | 1,794 hosts cleared by 2,618 moves | 0.8 s |
| 100,000 | 5,000 | 24 | 60% | consolidated onto 3,220 hosts | 3 s |
| 100,000 | 5,000 | 24 | 90% | cleared, and consolidated onto 4,613 hosts | 4 s |
| 100,000 | 5,000 | 24 | 110% | 2,298 of 4,094 hosts cleared | 10 s |
| 100,000 | 5,000 | 24 | 60% | 1,667 hosts marked, and all 609 with no pinned machine drained | 2 s |
| 1,000,000 | 50,000 | 24 | 90% | 22,409 hosts cleared by 33,730 moves | 31 s |

Consolidating the fleet that's 60% full takes 35,622 moves. With `PerHost` 2 they go in 16 waves, which add
about 0.1 s to the call, or about half a second with 168 hours. Tests check that waves add at most two
seconds to plans where a few hosts have all the moves.

Each machine that's tried is compared with every host, so the time grows with both counts. Consolidating
100,000 machines from 25,000 hosts takes about a minute. The slowest fleet that's known is a chain, in which each
host can only be cleared once the next has been. That time grows with the cube of its length, and 4,000
hosts take a minute.

Relief, draining and consolidation each have their own bound on effort, so on a crowded fleet their times
add up. The fleet that's 110% full takes about twice as long with a tenth of its hosts marked and
consolidation too.

## Known limits
None of these makes a plan unsafe. They say where it may do less than was possible, or take long.

**The plan may not be the best one.**
- On a large crowded fleet, a second call may gain more although the first had budget left. If work
  remains, call again until a plan has no moves.
- Rarely, a move that lessens an overload rules out two moves that would have ended it, or a budget that's
  just enough drains fewer hosts than it could.
- A later move can make an earlier one needless, and the earlier one stays in the list. On small crowded
  fleets that's about one move in 1,600.
- Consolidation may not find the fewest hosts. It chooses between its two orders once for the whole fleet,
  so a tight budget might do better by filling some large hosts and emptying others. A host's size is its
  share of the fleet's processors plus its share of the memory, even if only one of them is scarce.

**The search only tries so hard to make room.** It counts its effort in *dead ends*, such as a machine that
fits nowhere, or a host on which no room could be made for it.
- To make room for a machine, it looks at the 12 likeliest hosts, and goes *two deep*: a machine that makes
  way may displace others in its turn, but those have to fit somewhere as things stand. A host that turns
  out to be full of machines that can't leave gives its place among the 12 to another. But where room has
  to be made two deep, only the hosts that the plan itself has filled do that, and ten others can keep the
  search from finding one that would work.
- Relief, draining and consolidation each stop making room once they've wasted some 300,000 dead ends in a
  call. Work that's kept isn't counted, and neither is the waste of the other two. If putting the quickest
  hosts first uses that up, the hosts that need room made are then taken as they come.
- So overloads that no move can lessen may use up the effort that another overload needed. With some 300
  such hosts, the search can miss one that five moves would clear, and with between 1,000 and 2,000, one
  that two moves would.
- In the same way, some 400 marked hosts that can't be emptied can make it miss a drain that needs room
  made. Some 50 are enough if that drain can only be partly done.
- Draining also stops making room for a host's machines once that has failed for 100 of them. So a drain
  that's left unfinished may have been possible.

**The waves may not be the best ones.**
- They may not be the fewest possible.
- Of two moves to one host, the later may get the room in a wave, if the first was held back for a still
  earlier move. That's about one plan in tens of thousands on small crowded fleets. Every other rule for
  waves still holds there.

**A call may be slow.**
- It has no deadline and can't be canceled, and some fleets take minutes (see [Speed](#speed)).
- Waves may add more than two seconds where thousands of swaps go by way of one spare host: about four
  seconds for 5,000 swaps with 168 hours.

## Where things are
SPEC.md is the owner's brief. NOTES.md has the rules that must always hold, and the finer ones that this
page leaves out.

| The library | Job |
|-|-|
| peaks.stet | The one function that Go calls, and what's proved of it |
| fleet.stet, plan.stet, harm.stet | The request, the answer, and the rules that the proofs use |
| wave_rules.stet, wave_harm.stet | The rules for waves |
| loads.stet, apart.stet, replay.stet, wave_check.stet | The proved sums, report and checks |
| search.stet, score.stet | The order of the search's three stages, its retries, and which plan is best |
| relief.stet, drain.stet, consolidate.stet | The stages: which hosts each works on, and in what order |
| steps.stet, effort.stet | How the search tries harder, and when it gives up |
| evict.stet, excess.stet, cover.stet | Which machines leave a host, and how room is made for them |
| prospects.stet, jams.stet, leeway.stet | Guesses about where room could be made |
| board.stet, room.stet | The search's proved working state, and where a machine fits best |
| shortcuts.stet | Joining two moves of one machine into one |
| waves.stet, queue.stet | Which moves go in which wave |
| proofs/ | Lemmas for board.stet, shortcuts.stet and wave_check.stet, and proofs that `stet prove` saved |
| hosts/go/peaks, hosts/go/demo, hosts/go/sample | The Go package, the demo, and the fleets that it makes up |

| The tests | Job |
|-|-|
| x.tests, beside x.stet | That module's tests. Those in peaks.tests check whole plans for random fleets |
| model.tests, drain_model.tests, wave_model.tests | The slow models of the rules, and random fleets |
| audit.tests | Asking for a plan and checking it against the models |
| samples.tests, racks.tests | Short ways to write a small fleet, and one of many like hosts |
| hosts/go/peaks/*_test.go | The Go tests. They share the checks in audit_test.go and the fleets in fleets_test.go |
| test/hosts.sh | Running most of the Go tests, the demo and this page's example |
| test/racks.sh | Running the Go tests of large fleets whose best plan is known |
| slow/sizes.sh | The same at many more sizes. `stet test` leaves it out, so run it by hand |
| test/buggy.sh, hosts/buggy.stet | Testing the Go package with a library that panics |
| hosts/go_test.sh | Building a library into a copy of the Go package, for test/racks.sh and test/buggy.sh |
