# Reviews

## 2027-01-08, at 4acc91c
One bug was found: a large drain can get no moves at all. No plan broke a safety rule.

### What was tried
All of it went through the Go package, on a release build.
- 185,000 drawn fleets of up to 39 machines, with marked hosts, and a third of them with pins, groups and
  several hours. Budgets ran from 1 to the largest `int`. A separate checker audited the waves, the final
  placement and both reports, and looked for a move that could be in an earlier wave. It found no fault,
  and no call gave `ErrStopped`.
- The same fleets with another budget, and with and without consolidation or waves. The 180,000 smallest
  were also compared with an exhaustive search of a few moves.
- Fleets built from a known answer, full of ties, and each again with a capacity of 0 in place of the mark.
- 100,000 machines with up to half of the hosts marked, and with a tenth marked along with 168 hours,
  consolidation and waves. The slowest call took 13 s.
- No machines, no hosts, every host marked, amounts of 2^32 - 1, and odd `-drain` lists in the demo.

In the cases below there's one hour, the numbers are processor amounts, machines use no memory, and hosts
have 10 of it. Hosts and machines are numbered from 0, in the order given.

### Bug: no machine leaves, though every marked host could be drained
**Input.** 10,000 machines, with no pins, groups or overloads:
- 100 marked hosts of 80, each with 20 machines of 4
- 100 hosts of 80, each with 80 machines of 1
- 2,700 empty hosts of 3

**Right answer.** Sending four machines of 1 to the small hosts makes room for a machine of 4. So 100 moves
drain a host, and 10,000 drain them all. The checker replayed that list. A budget of 100 should drain one
host, and a larger one at least that. The ticket says that room is made as for an overload, and that each
machine that leaves is progress.

**What it did.** With a budget of 5, 100, 10,000 or 1,000,000 there are no moves, `Drained` is empty, and
there's no error. The placement is unchanged, so planning again never helps. With a capacity of 0 in place
of the marks, it makes 845 moves. Scaling all three counts shows that a larger fleet gets less done:

| Marked hosts | 10 | 50 | 80 | 90 | 100 |
|-|-:|-:|-:|-:|-:|
| Drained with a budget of 100 | 1 | 1 | 1 | 1 | 0 |
| Drained with a budget of 1,000,000 | 10 | 9 | 6 | 2 | 0 |

NOTES.md accepts that stuck or hopeless hosts can leave a drain unfinished. This fleet has neither, and its
drain never starts.

### For the owner to decide
README.md or NOTES.md names each of these gaps, but each could hurt a user. The worst come first.

1. **Should a drain stop for good at 13 hosts?** Take n marked hosts of 64 with four machines of 16 each,
   n hosts of 64 with 16 machines of 4 each, and 8n empty hosts of 8. Each marked host takes 20 moves to
   drain. With ample budget, 13 are drained whether n is 13, 14, 50 or 100. With n = 50, planning again
   gives no moves, and a capacity of 0 in place of the marks leaves 37 hosts overloaded. This looks like
   the accepted limit of 12 stuck hosts, but no host is stuck until the plan's own moves fill it.
2. **Should 300 hopeless hosts stop a two-move drain?** Take 300 hosts of 1,000 with 11 machines of 100
   each, 20 more with 10 each, and then the ticket's case 3. With a budget of 9 there are no moves. A
   capacity of 0 in place of the mark gets both moves, and so does having 100 hopeless hosts. The limit
   that was accepted speaks of "some 2,000".
3. **May a plan spoil a cure of two direct moves?** Machines 6, 4, 7; hosts 10, 9; placement 1, 1, 1;
   budget 9. Moving machines 0 and 1 ends the overload. The plan moves machine 2 instead, which leaves
   10 against 9, and no move is possible after that. A cure of two moves was missed in 22 of the 180,000
   small fleets.
4. **May a budget that's just enough drain fewer hosts?** Machines 2, 7, 3, 1; hosts 5, 6, 16, 8;
   placement 1, 2, 2, 3; hosts 1 and 2 are marked. A budget of 4 drains both in three moves, but a budget
   of 3 makes two moves and drains only host 1.
5. **Should a marked host with a pinned machine still lose its others?** This is NOTES.md's open question,
   and it has a cost. In the demo's fleet of 2,000 machines and 100 hosts at 90%, pin machines 0 to 9.
   Consolidation frees 8 hosts. Mark hosts 0 to 9 as well, and 246 moves drain none and free none.
6. **May a drain use an empty host of no capacity?** One idle machine is on a marked host, and there are
   two empty hosts, one of 10 and one with 0 of both resources. It goes to the second. NOTES.md only warns
   of that "while the host still holds others". It matters if any host is still kept out of service the
   old way.

## 2027-01-08, at baca431
A second review, of what the first left out: overloads, consolidation, speed and the Go package itself.
Two bugs were found: a large overloaded fleet can get no moves at all, and waves can take longer than
NOTES.md allows. No plan broke a safety rule.

### What was tried
All of it went through the Go package, on a release build. A separate checker replayed the moves and the
waves, and checked the final placement and the number of overloads reported.
- 60,000 drawn fleets in which both resources are scarce and groups overlap, with and without consolidation
  and waves. Consolidation never left more hosts overloaded, and every plan with moves gained something.
- 43,000 of those plans were cut short by failed moves in a wave, and planned again until nothing moved.
  All came to rest, and no call gave `ErrStopped`.
- Fleets built from a known answer, for overloads, for consolidation onto hosts of mixed sizes, and for
  thousands of swaps by way of one spare host.
- Up to 8,760 hours, 5 to 1,000 machines on a host, groups of 20,000, and 2.4 million groups of two. The
  slowest of these calls took 20 s.
- 200 goroutines that share a fleet, for 100,000 plans under Go's profiler. The plans were the same, and
  memory didn't grow. Profiles that are global, shared or cut from one array work too.

Unless a case says otherwise, its numbers are to be read as in the review above.

### Bug: no overload is touched, though all could be ended
**Input.** 50,000 machines, with no pins, groups or marked hosts:
- 500 hosts of 79, each with 20 machines of 4, and so overloaded by 1
- 500 hosts of 80, each with 80 machines of 1
- 1,000 empty hosts of 3

**Right answer.** Sending four machines of 1 to the small hosts makes room for a machine of 4. So five moves
clear a host, and 2,500 clear them all. The checker replayed that list. A budget of 5 should clear one
host, as it does in a smaller fleet, since NOTES.md gives a small budget to the hosts that take the fewest
moves to clear.

**What it did.** With a budget of 5, 2,500 or 1,000,000 there are no moves and no error, and all 500 hosts
are reported as overloaded. The placement is unchanged, so planning again never helps. Scaling all three
counts:

| Overloaded hosts | 10 | 12 | 100 | 450 | 460 | 500 |
|-|-:|-:|-:|-:|-:|-:|
| Cleared with a budget of 5 | 1 | 1 | 1 | 1 | 0 | 0 |
| Cleared with a budget of 1,000,000 | 10 | 11 | 11 | 11 | 0 | 0 |

NOTES.md accepts that stuck or hopeless hosts can hide a cure, but this fleet has neither. It resembles the
first review's bug, but needs no marked host, and README.md only warns of this for drains. The stop at 11
hosts resembles that review's first question, which therefore applies to overloads too.

### Lesser bug: waves add more than two seconds
**Input.** 168 hours, with processors used only in the last, and memory the same in all. Pairs are
(processor, memory), and i runs from 0 to 4,999:
- 5,000 hosts of (100,000 + i, 1), each with a machine of (190,000, 1)
- 5,000 hosts of (190,000, 1), each with a machine of (100,000 + i, 0)
- an empty host of (200,000, 0)
- to make up NOTES.md's counts, a marked host of (0, 0) with 20,001 idle machines, and another host of (0, 0)
  with 69,999 that are idle and pinned

The budget is 1,000,000. The plan has 35,000 moves, of which 14,999 are swaps by way of the empty host.

**Right answer.** NOTES.md says that, whatever the limits, waves add at most two seconds to a plan of 35,000
moves for 100,000 machines.

**What it did.** The waves are safe, but `PerHost` 2 added about 4 s (1.8 to 5.3 s in four runs on a noisy
machine). With 720 hours it added about 11 s (5 to 14 s). On the demo's fleet, it added under 2 s at both
lengths.

### For the owner to decide
README.md or NOTES.md allows each of these, but each could hurt a user. The worst comes first.

1. **Should consolidation empty the large hosts that could hold everything?** One host of 100 has a machine
   of 1, and ten hosts of 10 each have machines of 4 and 5. Twenty moves would put all on the large host.
   With ample budget, the plan's one move empties the large host and leaves ten in use. That's for good,
   since consolidation never starts using an empty host. It also happens when a fleet gains new hosts.
   Take the demo's 2,000 machines and 100 hosts at 70%, with no pins or groups. Add 12 hosts of eight times
   the size, and put 15 of the machines on each. The plan empties all 12 and leaves 71 hosts in use, though
   those 12 could hold everything. With 25 on each, it leaves 9. Emptying large hosts frees more capacity,
   but NOTES.md ranks plans by the number of hosts.
2. **Should a plan with budget left stop where a second call would go on?** The demo's fleet with
   `-machines 20000 -hosts 4000 -hours 168 -fill 0.9 -budget 1000000` is left with 123 overloaded hosts
   after 5,008 moves. Planning again at once clears 31 more. README.md doesn't tell a controller that
   calling again can help when the budget wasn't used up.
