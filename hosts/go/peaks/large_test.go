package peaks_test

import (
	"reflect"
	"slices"
	"sync"
	"testing"

	"example.com/peaks/peaks"
	"example.com/peaks/sample"
)

// overloadsOn sums one host's machines afresh.
func overloadsOn(fleet peaks.Fleet, host int, residents map[int]bool) (found []peaks.Overload) {
	hours := len(fleet.Machines[0].CPU)
	cpu, memory := make([]int64, hours), make([]int64, hours)
	for machine := range residents {
		for hour := range hours {
			cpu[hour] += int64(fleet.Machines[machine].CPU[hour])
			memory[hour] += int64(fleet.Machines[machine].Memory[hour])
		}
	}
	note := func(hour int, resource peaks.Resource, load int64, capacity uint32) {
		if load > int64(capacity) {
			found = append(found, peaks.Overload{Host: host, Hour: hour, Resource: resource, Load: load, Capacity: int64(capacity)})
		}
	}
	for hour := range hours {
		note(hour, peaks.CPU, cpu[hour], fleet.Hosts[host].CPU)
		note(hour, peaks.Memory, memory[hour], fleet.Hosts[host].Memory)
	}
	return found
}

func residentsOf(fleet peaks.Fleet, placement []int) []map[int]bool {
	residents := make([]map[int]bool, len(fleet.Hosts))
	for host := range residents {
		residents[host] = map[int]bool{}
	}
	for machine, host := range placement {
		residents[host][machine] = true
	}
	return residents
}

func groupsOf(fleet peaks.Fleet) map[int][][]int {
	groups := map[int][][]int{}
	for _, group := range fleet.Apart {
		for _, member := range group {
			groups[member] = append(groups[member], group)
		}
	}
	return groups
}

// planAndAudit asks for a plan, carries it out as a controller would, and checks every rule.
func planAndAudit(t *testing.T, fleet peaks.Fleet, placement []int, options peaks.Options) peaks.Plan {
	t.Helper()
	residents, groups := residentsOf(fleet, placement), groupsOf(fleet)
	plan, err := peaks.Rebalance(fleet, placement, options)
	if err != nil || len(plan.Moves) > options.Budget {
		t.Fatalf("got %d moves and %v", len(plan.Moves), err)
	}
	for _, move := range plan.Moves {
		if fleet.Machines[move.Machine].Pinned || !residents[move.From][move.Machine] {
			t.Fatalf("%+v takes a machine that's pinned or elsewhere", move)
		}
		if fleet.Hosts[move.To].Drain {
			t.Fatalf("%+v goes to a marked host", move)
		}
		for _, group := range groups[move.Machine] {
			if slices.ContainsFunc(group, func(other int) bool { return residents[move.To][other] }) {
				t.Fatalf("%+v brings rivals together", move)
			}
		}
		delete(residents[move.From], move.Machine)
		residents[move.To][move.Machine] = true
		if overloadsOn(fleet, move.To, residents[move.To]) != nil {
			t.Fatalf("%+v overloads its destination", move)
		}
	}

	for machine, host := range placement {
		if !residents[host][machine] {
			t.Fatalf("the moves don't put machine %d on host %d", machine, host)
		}
	}
	var remaining []peaks.Overload
	var drained []int
	for host, each := range fleet.Hosts {
		remaining = append(remaining, overloadsOn(fleet, host, residents[host])...)
		if each.Drain && len(residents[host]) == 0 {
			drained = append(drained, host)
		}
	}
	if !slices.Equal(plan.Drained, drained) {
		t.Fatalf("hosts %v are listed as drained, but %v are", plan.Drained, drained)
	}
	if !slices.Equal(plan.Overloads, remaining) {
		t.Fatalf("the %d overloads in the report aren't the %d that remain", len(plan.Overloads), len(remaining))
	}
	return plan
}

const noLimit = 1 << 30

func TestClearsALargeFleet(t *testing.T) {
	fleet, placement := sample.New(sample.Shape{Machines: 100_000, Hosts: 5_000, Hours: 168, Fill: 0.85})
	plan := planAndAudit(t, fleet, placement, peaks.Options{Budget: noLimit})
	if len(plan.Overloads) > 0 || len(plan.Moves) > 3_000 {
		t.Errorf("%d moves left %d overloads", len(plan.Moves), len(plan.Overloads))
	}
}

func TestSpendsASmallBudgetOnWholeHosts(t *testing.T) {
	fleet, placement := sample.New(sample.Shape{Machines: 10_000, Hosts: 500, Hours: 24, Fill: 0.9})
	overloadedHosts := func(budget int) int {
		overloads := planAndAudit(t, fleet, placement, peaks.Options{Budget: budget}).Overloads
		return len(slices.CompactFunc(overloads, func(a, b peaks.Overload) bool { return a.Host == b.Host }))
	}
	if before, after := overloadedHosts(0), overloadedHosts(50); after != before-50 {
		t.Errorf("50 moves took the overloaded hosts from %d to %d", before, after)
	}
}

func TestNeedsFewerHostsThanReservingPeaksDoes(t *testing.T) {
	fleet, placement := sample.New(sample.Shape{Machines: 10_000, Hosts: 500, Hours: 24, Fill: 0.5})
	consolidate := func() int {
		plan := planAndAudit(t, fleet, placement, peaks.Options{Budget: noLimit, Consolidate: true})
		if len(plan.Overloads) > 0 {
			t.Errorf("%d overloads remain", len(plan.Overloads))
		}
		return len(slices.Compact(slices.Sorted(slices.Values(placement))))
	}

	// Most of these hosts hold a pinned machine, and only those should stay in use.
	held := map[int]bool{}
	for i, machine := range fleet.Machines {
		if machine.Pinned {
			held[placement[i]] = true
		}
	}
	if used := consolidate(); used != len(held) {
		t.Errorf("%d hosts are used, and %d hold a pinned machine", used, len(held))
	}

	reserved := 0
	for i, machine := range fleet.Machines {
		fleet.Machines[i].Pinned = false
		reserved += int(slices.Max(machine.CPU))
	}
	byPeaks := reserved / int(fleet.Hosts[0].CPU)
	if used := consolidate(); used > byPeaks*2/3 {
		t.Errorf("%d hosts are used, against %d by peaks", used, byPeaks)
	}
}

func TestGoroutinesShareAFleetAndGetTheSamePlan(t *testing.T) {
	fleet, start := sample.New(sample.Shape{Machines: 2_000, Hosts: 100, Hours: 24, Fill: 0.95})
	options := peaks.Options{Budget: noLimit, PerHost: 2}
	want := planAndAudit(t, fleet, slices.Clone(start), options)
	var callers sync.WaitGroup
	for range 16 {
		callers.Add(1)
		go func() {
			defer callers.Done()
			plan, err := peaks.Rebalance(fleet, slices.Clone(start), options)
			if err != nil || !reflect.DeepEqual(plan, want) {
				t.Errorf("a caller got another plan, or %v", err)
			}
		}()
	}
	callers.Wait()
}

// No plan can clear this fleet. Without a bound on its dead ends, the search takes minutes.
func TestGivesUpOnAHopelessFleet(t *testing.T) {
	fleet, placement := sample.New(sample.Shape{Machines: 100_000, Hosts: 5_000, Hours: 24, Fill: 1.1})
	if plan := planAndAudit(t, fleet, placement, peaks.Options{Budget: noLimit}); len(plan.Moves) == 0 {
		t.Error("nothing was tried")
	}
}
