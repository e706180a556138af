package peaks_test

import (
	"flag"
	"math/rand/v2"
	"slices"
	"testing"
	"time"

	"example.com/peaks/peaks"
)

// The search's effort is bounded, but work that can be done mustn't go undone because other work
// has used that up. Only large fleets can show it, so these are drawn here and not in Stet.

var allSizes = flag.Bool("all-sizes", false, "draw fleets of many sizes, as slow/sizes.sh does")

// drawSizes returns the largest size, and if asked, one from the top half of what's left, down to 1.
func drawSizes(rng *rand.Rand, largest int) []int {
	sizes := []int{largest}
	for n := largest; *allSizes && n > 0; n /= 2 {
		sizes = append(sizes, n-rng.IntN((n+1)/2))
	}
	return sizes
}

func TestEffortLastsToClearAllThatTheBudgetAllows(t *testing.T) {
	rng := rand.New(rand.NewPCG(1, 0))
	for _, n := range drawSizes(rng, 500) {
		s, cleared := manyOverloads(n).renumbered(rng), 1+rng.IntN(n)
		s.expect(t, 5*cleared+rng.IntN(5), outcome{moves: 5 * cleared, overloaded: n - cleared})
		s.expect(t, noLimit, outcome{moves: 5 * n})
	}
}

func TestEffortLastsToDrainAllThatTheBudgetAllows(t *testing.T) {
	rng := rand.New(rand.NewPCG(2, 0))
	for _, n := range drawSizes(rng, 100) {
		s, gone := largeDrain(n).renumbered(rng), 1+rng.IntN(20*n)
		s.expect(t, 5*gone+rng.IntN(5), outcome{moves: 5 * gone, drained: gone / 20, left: 20*n - gone})
		s.expect(t, noLimit, outcome{moves: 100 * n, drained: n})
	}
}

// Each overload takes ten moves to end, and five to lessen.
func TestEffortLastsToLessenAnOverload(t *testing.T) {
	rng := rand.New(rand.NewPCG(3, 0))
	for _, n := range drawSizes(rng, 1_000) {
		siteOf(
			rack{hosts: n, capacity: 32, machines: times(10, 4)},
			rack{hosts: n, capacity: 8, machines: times(8, 1)},
			rack{hosts: 3 * n, capacity: 3},
		).renumbered(rng).expect(t, 5+rng.IntN(5), outcome{moves: 5, overloaded: n})
	}
}

// Each machine of 16 takes seven moves, and one of 99 fits nowhere.
func TestEffortLastsToMakeRoomTwoDeep(t *testing.T) {
	if !*allSizes {
		t.Skip("slow/sizes.sh runs this")
	}
	rng := rand.New(rand.NewPCG(4, 0))
	for _, n := range drawSizes(rng, 300) {
		for stayers := range 2 {
			s := siteOf(
				rack{hosts: n, capacity: 200, machines: append(times(4, 16), times(stayers, 99)...), marked: true},
				rack{hosts: n, capacity: 64, machines: times(8, 8)},
				rack{hosts: 8 * n, capacity: 8, machines: times(2, 4)},
				rack{hosts: 16 * n, capacity: 4},
			).renumbered(rng)
			s.expectWithin(t, timeLimit+time.Minute, noLimit, outcome{moves: 28 * n, drained: n - stayers*n, left: stayers * n})
		}
	}
}

// Draining or consolidation can empty each host of 8, once room has been made on a host of 9.
func TestEffortLastsAmongHopelessOverloads(t *testing.T) {
	rng := rand.New(rand.NewPCG(5, 0))
	for _, hopeless := range drawSizes(rng, 1_500) {
		for _, marked := range []bool{false, true} {
			n := 1 + rng.IntN(40)
			s := amongHopeless(hopeless,
				rack{hosts: n, capacity: 8, machines: []int{8}, marked: marked},
				rack{hosts: n, capacity: 9, machines: []int{1, 5}},
				rack{hosts: n, capacity: 6, machines: []int{1}},
			).renumbered(rng)
			for i, machine := range s.fleet.Machines {
				s.fleet.Machines[i].Pinned = machine.CPU[0] == 1
			}
			plan, end := s.plan(t, timeLimit, peaks.Options{Budget: noLimit, Consolidate: !marked})
			if len(plan.Moves) != 2*n || slices.ContainsFunc(end, func(host int) bool { return s.fleet.Hosts[host].CPU == 8 }) {
				t.Errorf("among %d hopeless hosts, %d to empty (marked: %v) got %d moves", hopeless, n, marked, len(plan.Moves))
			}
		}
	}
}
