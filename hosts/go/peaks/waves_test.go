package peaks_test

import (
	"cmp"
	"reflect"
	"slices"
	"testing"

	"example.com/peaks/peaks"
	"example.com/peaks/sample"
)

func byMachine(moves []peaks.Move) []peaks.Move {
	return slices.SortedStableFunc(slices.Values(moves), func(a, b peaks.Move) int {
		return cmp.Compare(a.Machine, b.Machine)
	})
}

func TestWavesOnlyChangeTheOrder(t *testing.T) {
	for _, each := range []struct {
		shape  sample.Shape
		limits [][2]int
	}{
		{sample.Shape{Machines: 100_000, Hosts: 5_000, Hours: 24, Fill: 0.6}, [][2]int{{2, 500}}},
		{sample.Shape{Machines: 4_000, Hosts: 200, Hours: 24, Fill: 0.9}, [][2]int{{1, 0}, {3, 7}, {noLimit, 0}}},
		{sample.Shape{Machines: 1_000, Hosts: 50, Hours: 24, Fill: 1.05}, [][2]int{{1, 0}, {3, 7}, {noLimit, 0}}},
	} {
		fleet, start := sample.New(each.shape)
		options := peaks.Options{Budget: noLimit, Consolidate: true}
		plainEnd := slices.Clone(start)
		plain := planAndAudit(t, fleet, plainEnd, options)
		for _, limits := range each.limits {
			options.PerHost, options.AtOnce = limits[0], limits[1]
			end := slices.Clone(start)
			plan := planAndAudit(t, fleet, end, options)
			auditWaves(t, fleet, start, options, plan)
			if !slices.Equal(end, plainEnd) || !slices.Equal(plan.Overloads, plain.Overloads) ||
				!reflect.DeepEqual(byMachine(plan.Moves), byMachine(plain.Moves)) {
				t.Errorf("%+v changed the plan for %+v", options, each.shape)
			}
		}
	}
}

func TestEachLimitReachesTheLibrary(t *testing.T) {
	fleet := siteOf(
		rack{hosts: 1, capacity: 10, machines: []int{10, 6, 6, 6}},
		rack{hosts: 3, capacity: 10},
	).fleet
	fleet.Machines[0].Pinned = true
	moves := []peaks.Move{{Machine: 1, To: 1}, {Machine: 2, To: 2}, {Machine: 3, To: 3}}
	for limits, waves := range map[[2]int][][]peaks.Move{
		{0, 0}: nil,
		{3, 0}: {moves},
		{2, 0}: {moves[:2], moves[2:]},
		{3, 2}: {moves[:2], moves[2:]},
		// Cut to 32 bits, these would be 1.
		{1<<32 + 1, 1<<32 + 1}: {moves},
	} {
		options := peaks.Options{Budget: 9, PerHost: limits[0], AtOnce: limits[1]}
		expectPlan(t, fleet, make([]int, 4), options, peaks.Plan{Moves: moves, Waves: waves}, []int{0, 1, 2, 3})
	}
}
