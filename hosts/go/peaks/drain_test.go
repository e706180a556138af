package peaks_test

import (
	"slices"
	"testing"
	"time"

	"example.com/peaks/peaks"
)

// oneHour returns machines that use no memory, and hosts that have 10 of it.
func oneHour(machines, hosts []uint32, marked int) (fleet peaks.Fleet) {
	for _, cpu := range machines {
		fleet.Machines = append(fleet.Machines, peaks.Machine{CPU: []uint32{cpu}, Memory: []uint32{0}})
	}
	for host, cpu := range hosts {
		fleet.Hosts = append(fleet.Hosts, peaks.Host{CPU: cpu, Memory: 10, Drain: host == marked})
	}
	return fleet
}

func TestAMarkedHostTakesNothing(t *testing.T) {
	fleet := oneHour([]uint32{7, 6}, []uint32{10, 10}, 1)
	want := peaks.Plan{Overloads: []peaks.Overload{{Resource: peaks.CPU, Load: 13, Capacity: 10}}, Drained: []int{1}}
	expectPlan(t, fleet, []int{0, 0}, peaks.Options{Budget: 9}, want, []int{0, 0})
	expectPlan(t, fleet, []int{0, 0}, peaks.Options{Budget: 0}, want, []int{0, 0})
}

// Trying to make room for each machine in turn would take minutes.
func TestGivesUpQuicklyOnACrowdThatCannotLeave(t *testing.T) {
	const crowd = 50_000
	// Host 1 is full, so only the last machine, which is idle, can leave host 0.
	fleet := oneHour(append(slices.Repeat([]uint32{3, 1}, crowd), 0), []uint32{3 * crowd, crowd}, 0)
	placement := append(slices.Repeat([]int{0, 1}, crowd), 0)
	start := time.Now()
	plan := planAndAudit(t, fleet, placement, peaks.Options{Budget: noLimit})
	if took := time.Since(start); len(plan.Moves) != 1 || took > 30*time.Second {
		t.Errorf("%d moves took %v", len(plan.Moves), took)
	}
}
