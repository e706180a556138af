package peaks_test

import (
	"slices"
	"testing"
	"time"

	"example.com/peaks/peaks"
)

// These plans have some 35,000 moves among a few hosts, so they take thousands of waves. They could
// make each wave look at every move that's waiting.

// A lanes fleet has one hour for each of its first hosts, and that host only has room in that hour.
// So a test can choose where each machine goes. The other hosts have no capacity, so they're
// overloaded until all of their machines have left.
type lanes struct {
	fleet     peaks.Fleet
	placement []int
	hours     int
}

func newLanes(open, overloaded int) *lanes {
	const capacity = 1 << 24
	l := &lanes{hours: open}
	l.fleet.Hosts = make([]peaks.Host, open+overloaded)
	for host := range open {
		l.fleet.Hosts[host].CPU = capacity
		cpu := slices.Repeat([]uint32{capacity}, open)
		cpu[host] = 0
		l.place(host, cpu, true)
	}
	return l
}

func (l *lanes) place(host int, cpu []uint32, pinned bool) {
	machine := peaks.Machine{CPU: cpu, Memory: make([]uint32, l.hours), Pinned: pinned}
	l.fleet.Machines = append(l.fleet.Machines, machine)
	l.placement = append(l.placement, host)
}

// send adds a machine that has to make this move. A host's larger machines are listed first.
func (l *lanes) send(from, to, size int) {
	cpu := make([]uint32, l.hours)
	cpu[to] = uint32(size)
	l.place(from, cpu, false)
}

func expectQuickWaves(t *testing.T, l *lanes) {
	t.Helper()
	moves := len(l.placement) - l.hours
	for len(l.placement) < 100_000 {
		l.place(0, make([]uint32, l.hours), true)
	}
	timePlan := func(perHost, atOnce int) time.Duration {
		options := peaks.Options{Budget: noLimit, PerHost: perHost, AtOnce: atOnce}
		start := time.Now()
		plan, err := peaks.Rebalance(l.fleet, slices.Clone(l.placement), options)
		if err != nil || len(plan.Moves) != moves {
			t.Fatalf("got %d of %d moves, and %v", len(plan.Moves), moves, err)
		}
		return time.Since(start)
	}
	plain := timePlan(0, 0)
	for _, limits := range [][2]int{{1, 0}, {2, 0}, {3, 5}, {noLimit, 1}, {noLimit, 0}} {
		if added := timePlan(limits[0], limits[1]) - plain; added > 2*time.Second {
			t.Errorf("limits of %v added %v", limits, added)
		}
	}
}

func TestWavesAreQuickForOneBusyHost(t *testing.T) {
	l := newLanes(3, 1)
	for i := range 35_000 {
		l.send(3, i%3, 1+i/100)
	}
	expectQuickWaves(t, l)
}

// Host 3 takes half of host 1's places, so host 0 is cleared slowly and has places to spare.
func TestWavesAreQuickWhileManyWaitForAHostToBeCleared(t *testing.T) {
	l := newLanes(3, 2)
	for i := range 11_500 {
		l.send(3, 1+i%2, 1+i/20)
	}
	for range 11_700 {
		l.send(0, 1, 1)
	}
	for range 11_800 {
		l.send(4, 0, 1)
	}
	expectQuickWaves(t, l)
}

// Hosts 4 and 5 keep hosts 0 and 1 busy in every other wave. Host 6's moves to host 1 are barred by
// their destination in those waves, and by their source in the rest.
func TestWavesAreQuickWhenHostsAreBusyByTurns(t *testing.T) {
	l := newLanes(4, 3)
	for i := range 9_000 {
		l.send(4, 2*(i%2), 1+i/20)
		l.send(5, 1+2*(i%2), 1+i/20)
	}
	for range 4_500 {
		l.send(6, 0, 2)
	}
	for range 12_500 {
		l.send(6, 1, 1)
	}
	expectQuickWaves(t, l)
}
