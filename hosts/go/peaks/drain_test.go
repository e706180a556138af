package peaks_test

import (
	"slices"
	"testing"
	"time"

	"example.com/peaks/peaks"
	"example.com/peaks/sample"
)

func TestAMarkedHostTakesNothing(t *testing.T) {
	fleet := siteOf(
		rack{hosts: 1, capacity: 10, machines: []int{7, 6}},
		rack{hosts: 1, capacity: 10, marked: true},
	).fleet
	want := peaks.Plan{Overloads: []peaks.Overload{{Resource: peaks.CPU, Load: 13, Capacity: 10}}, Drained: []int{1}}
	expectPlan(t, fleet, []int{0, 0}, peaks.Options{Budget: 9}, want, []int{0, 0})
	expectPlan(t, fleet, []int{0, 0}, peaks.Options{Budget: 0}, want, []int{0, 0})
}

func TestMakesRoomForADrain(t *testing.T) {
	fleet := siteOf(
		rack{hosts: 1, capacity: 10, machines: []int{8}, marked: true},
		rack{hosts: 1, capacity: 10, machines: []int{3}},
		rack{hosts: 1, capacity: 4},
	).fleet
	moves := []peaks.Move{{Machine: 1, From: 1, To: 2}, {Machine: 0, From: 0, To: 1}}
	want := peaks.Plan{Moves: moves, Drained: []int{0}}
	expectPlan(t, fleet, []int{0, 1}, peaks.Options{Budget: 9}, want, []int{1, 2})
	want.Waves = [][]peaks.Move{moves[:1], moves[1:]}
	expectPlan(t, fleet, []int{0, 1}, peaks.Options{Budget: 9, PerHost: 2}, want, []int{1, 2})
}

// markEveryThird returns the hosts that it marked which hold no pinned machine.
func markEveryThird(fleet peaks.Fleet, placement []int) (drainable []int) {
	held := map[int]bool{}
	for machine, host := range placement {
		held[host] = held[host] || fleet.Machines[machine].Pinned
	}
	for host := 0; host < len(fleet.Hosts); host += 3 {
		fleet.Hosts[host].Drain = true
		if !held[host] {
			drainable = append(drainable, host)
		}
	}
	return drainable
}

func TestDrainsAThirdOfALargeFleetInWaves(t *testing.T) {
	fleet, start := sample.New(sample.Shape{Machines: 100_000, Hosts: 5_000, Hours: 24, Fill: 0.6})
	drainable, end := markEveryThird(fleet, start), slices.Clone(start)
	options := peaks.Options{Budget: noLimit, PerHost: 2}
	plan := planAndAudit(t, fleet, end, options)
	auditWaves(t, fleet, start, options, plan)
	if len(plan.Overloads) > 0 || !slices.Equal(plan.Drained, drainable) {
		t.Errorf("%d overloads remain, and %d of %d hosts are drained", len(plan.Overloads), len(plan.Drained), len(drainable))
	}
	for machine, host := range end {
		if fleet.Hosts[host].Drain && !fleet.Machines[machine].Pinned {
			t.Fatalf("machine %d is still on host %d", machine, host)
		}
	}
}

func TestSmallBudgetsFinishADrainByAsFewMoves(t *testing.T) {
	fleet, placement := sample.New(sample.Shape{Machines: 2_000, Hosts: 100, Hours: 24, Fill: 0.4})
	drainable := markEveryThird(fleet, placement)
	whole := planAndAudit(t, fleet, slices.Clone(placement), peaks.Options{Budget: noLimit})
	moves := 0
	for moves <= len(whole.Moves) {
		plan := planAndAudit(t, fleet, placement, peaks.Options{Budget: 7})
		if len(plan.Moves) == 0 {
			break
		}
		// Each host has 20 machines, and is finished before the next is begun.
		moves += len(plan.Moves)
		if want := drainable[:min(moves/20, len(drainable))]; !slices.Equal(plan.Drained, want) {
			t.Fatalf("%d moves drained %v, and not %v", moves, plan.Drained, want)
		}
	}
	if moves != len(whole.Moves) {
		t.Errorf("it took %d moves, against %d in one plan", moves, len(whole.Moves))
	}
}

// Trying to make room for each machine in turn would take minutes.
func TestGivesUpQuicklyOnACrowdThatCannotLeave(t *testing.T) {
	const crowd = 50_000
	// Host 1 is full, so only the idle machine can leave host 0.
	s := siteOf(
		rack{hosts: 1, capacity: 3 * crowd, machines: append(times(crowd, 3), 0), marked: true},
		rack{hosts: 1, capacity: crowd, machines: times(crowd, 1)},
	)
	start := time.Now()
	plan := planAndAudit(t, s.fleet, s.placement, peaks.Options{Budget: noLimit})
	if took := time.Since(start); len(plan.Moves) != 1 || took > 30*time.Second {
		t.Errorf("%d moves took %v", len(plan.Moves), took)
	}
}
