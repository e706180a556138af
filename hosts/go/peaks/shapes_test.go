package peaks_test

import (
	"slices"
	"testing"

	"example.com/peaks/peaks"
	"example.com/peaks/sample"
)

// These fleets are lopsided in ways that could make the search quadratic.

func TestEmptiesAHostThatHasNoCapacity(t *testing.T) {
	fleet, placement := sample.New(sample.Shape{Machines: 50_000, Hosts: 2_500, Hours: 24, Fill: 0.9})
	fleet.Hosts = append(fleet.Hosts, peaks.Host{})
	for machine := range placement {
		fleet.Machines[machine].Pinned = false
		placement[machine] = len(fleet.Hosts) - 1
	}
	plan := planAndAudit(t, fleet, placement, peaks.Options{Budget: noLimit})
	if len(plan.Overloads) > 0 || len(plan.Moves) != len(placement) {
		t.Errorf("%d moves left %d overloads", len(plan.Moves), len(plan.Overloads))
	}
}

func TestFindsTheOneMachineOfManyThatCanLeave(t *testing.T) {
	const count = 100_000
	// Host 1 has no memory. The one machine that needs none is the bulkiest, so it's tried last.
	fleet := peaks.Fleet{Hosts: []peaks.Host{{CPU: count + 998, Memory: count}, {CPU: 1_000}}}
	for range count - 1 {
		fleet.Machines = append(fleet.Machines, peaks.Machine{CPU: []uint32{1}, Memory: []uint32{1}})
	}
	fleet.Machines = append(fleet.Machines, peaks.Machine{CPU: []uint32{1_000}, Memory: []uint32{0}})
	plan := planAndAudit(t, fleet, make([]int, count), peaks.Options{Budget: noLimit})
	if len(plan.Overloads) > 0 || len(plan.Moves) != 1 {
		t.Errorf("%d moves left %d overloads", len(plan.Moves), len(plan.Overloads))
	}
}

func TestGroupsThatSpanEveryHost(t *testing.T) {
	const hosts = 5_000
	fleet, placement := sample.New(sample.Shape{Machines: 20 * hosts, Hosts: hosts, Hours: 24, Fill: 0.8})
	fleet.Apart = make([][]int, 10)
	for machine := range 10 * hosts {
		fleet.Apart[machine/hosts] = append(fleet.Apart[machine/hosts], machine)
	}

	// A member of these groups has a rival on every other host, so it can't move.
	var unavoidable []peaks.Overload
	for host := range hosts {
		immovable := map[int]bool{}
		for machine := host; machine < len(placement); machine += hosts {
			if machine < 10*hosts || fleet.Machines[machine].Pinned {
				immovable[machine] = true
			}
		}
		unavoidable = append(unavoidable, overloadsOn(fleet, host, immovable)...)
	}
	plan := planAndAudit(t, fleet, placement, peaks.Options{Budget: noLimit})
	if !slices.Equal(plan.Overloads, unavoidable) {
		t.Errorf("%v remain, and only %v have to", plan.Overloads, unavoidable)
	}
}
