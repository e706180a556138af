package peaks_test

import (
	"reflect"
	"slices"
	"sync"
	"testing"

	"example.com/peaks/peaks"
	"example.com/peaks/sample"
)

func TestClearsALargeFleet(t *testing.T) {
	fleet, placement := sample.New(sample.Shape{Machines: 100_000, Hosts: 5_000, Hours: 168, Fill: 0.85})
	plan := planAndAudit(t, fleet, placement, peaks.Options{Budget: noLimit})
	if len(plan.Overloads) > 0 || len(plan.Moves) > 3_000 {
		t.Errorf("%d moves left %d overloads", len(plan.Moves), len(plan.Overloads))
	}
}

func TestSpendsASmallBudgetOnWholeHosts(t *testing.T) {
	fleet, placement := sample.New(sample.Shape{Machines: 10_000, Hosts: 500, Hours: 24, Fill: 0.9})
	overloadedHosts := func(budget int) int {
		overloads := planAndAudit(t, fleet, placement, peaks.Options{Budget: budget}).Overloads
		return len(slices.CompactFunc(overloads, func(a, b peaks.Overload) bool { return a.Host == b.Host }))
	}
	if before, after := overloadedHosts(0), overloadedHosts(50); after != before-50 {
		t.Errorf("50 moves took the overloaded hosts from %d to %d", before, after)
	}
}

func TestNeedsFewerHostsThanReservingPeaksDoes(t *testing.T) {
	fleet, placement := sample.New(sample.Shape{Machines: 10_000, Hosts: 500, Hours: 24, Fill: 0.5})
	consolidate := func() int {
		plan := planAndAudit(t, fleet, placement, peaks.Options{Budget: noLimit, Consolidate: true})
		if len(plan.Overloads) > 0 {
			t.Errorf("%d overloads remain", len(plan.Overloads))
		}
		return len(slices.Compact(slices.Sorted(slices.Values(placement))))
	}

	// Most of these hosts hold a pinned machine, and only those should stay in use.
	held := map[int]bool{}
	for i, machine := range fleet.Machines {
		if machine.Pinned {
			held[placement[i]] = true
		}
	}
	if used := consolidate(); used != len(held) {
		t.Errorf("%d hosts are used, and %d hold a pinned machine", used, len(held))
	}

	reserved := 0
	for i, machine := range fleet.Machines {
		fleet.Machines[i].Pinned = false
		reserved += int(slices.Max(machine.CPU))
	}
	byPeaks := reserved / int(fleet.Hosts[0].CPU)
	if used := consolidate(); used > byPeaks*2/3 {
		t.Errorf("%d hosts are used, against %d by peaks", used, byPeaks)
	}
}

func TestGoroutinesShareAFleetAndGetTheSamePlan(t *testing.T) {
	fleet, start := sample.New(sample.Shape{Machines: 2_000, Hosts: 100, Hours: 24, Fill: 0.95})
	options := peaks.Options{Budget: noLimit, PerHost: 2}
	want := planAndAudit(t, fleet, slices.Clone(start), options)
	var callers sync.WaitGroup
	for range 16 {
		callers.Add(1)
		go func() {
			defer callers.Done()
			plan, err := peaks.Rebalance(fleet, slices.Clone(start), options)
			if err != nil || !reflect.DeepEqual(plan, want) {
				t.Errorf("a caller got another plan, or %v", err)
			}
		}()
	}
	callers.Wait()
}

// No plan can clear this fleet. Without a bound on its dead ends, the search takes minutes.
func TestGivesUpOnAHopelessFleet(t *testing.T) {
	fleet, placement := sample.New(sample.Shape{Machines: 100_000, Hosts: 5_000, Hours: 24, Fill: 1.1})
	if plan := planAndAudit(t, fleet, placement, peaks.Options{Budget: noLimit}); len(plan.Moves) == 0 {
		t.Error("nothing was tried")
	}
}
