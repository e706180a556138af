package peaks_test

import (
	"slices"
	"testing"

	"example.com/peaks/peaks"
	"example.com/peaks/sample"
)

// These fleets have many like hosts, so the best plan is known from the way that they're built.

func TestRacks_DrainsMoreThanADozenHosts(t *testing.T) {
	s := siteOf(
		rack{hosts: 50, capacity: 64, machines: times(4, 16), marked: true},
		rack{hosts: 50, capacity: 64, machines: times(16, 4)},
		rack{hosts: 400, capacity: 8},
	)
	s.expect(t, 1_000, outcome{moves: 1_000, drained: 50})
	s.expect(t, noLimit, outcome{moves: 1_000, drained: 50})
}

func TestRacks_ClearsManyHostsThatNeedRoomMade(t *testing.T) {
	s := manyOverloads(500)
	s.expect(t, 5, outcome{moves: 5, overloaded: 499})
	s.expect(t, 2_500, outcome{moves: 2_500})
	s.expect(t, noLimit, outcome{moves: 2_500})
	manyOverloads(100).expect(t, noLimit, outcome{moves: 500})
}

func TestRacks_DrainsManyHostsThatNeedRoomMade(t *testing.T) {
	s := largeDrain(100)
	s.expect(t, 5, outcome{moves: 5, left: 1_999})
	s.expect(t, 100, outcome{moves: 100, drained: 1, left: 1_980})
	s.expect(t, 10_000, outcome{moves: 10_000, drained: 100})
	s.expect(t, noLimit, outcome{moves: 10_000, drained: 100})
}

func TestRacks_DrainsAmongHopelessHosts(t *testing.T) {
	for _, n := range []int{100, 300, 3_000} {
		s := amongHopeless(n,
			rack{hosts: 1, capacity: 10, machines: []int{8}, marked: true},
			rack{hosts: 1, capacity: 10, machines: []int{3}},
			rack{hosts: 1, capacity: 4},
		)
		machine, host := 11*n+200, n+20
		want := []peaks.Move{{Machine: machine + 1, From: host + 1, To: host + 2}, {Machine: machine, From: host, To: host + 1}}
		if plan := s.expect(t, 9, outcome{moves: 2, overloaded: n, drained: 1}); !slices.Equal(plan.Moves, want) {
			t.Errorf("got %v, and not %v", plan.Moves, want)
		}
	}
}

func (s site) expectConsolidated(t *testing.T, most int) {
	t.Helper()
	plan, end := s.plan(t, timeLimit, peaks.Options{Budget: noLimit, Consolidate: true})
	slices.Sort(end)
	if used := len(slices.Compact(end)); used > most || len(plan.Overloads) > 0 {
		t.Errorf("%d hosts are in use where %d would do, and %d overloads remain", used, most, len(plan.Overloads))
	}
}

func TestRacks_FillsManyLargeHosts(t *testing.T) {
	siteOf(
		rack{hosts: 500, capacity: 100, machines: []int{1}},
		rack{hosts: 5_000, capacity: 10, machines: []int{4, 5}},
	).expectConsolidated(t, 500)
}

func TestRacks_FillsNewHostsInARealFleet(t *testing.T) {
	fleet, placement := sample.New(sample.Shape{Machines: 2_000, Hosts: 100, Hours: 24, Fill: 0.7, Seed: 1})
	fleet.Apart = nil
	for machine := range placement {
		fleet.Machines[machine].Pinned = false
	}
	for range 12 {
		fleet.Hosts = append(fleet.Hosts, peaks.Host{CPU: 8 * fleet.Hosts[0].CPU, Memory: 8 * fleet.Hosts[0].Memory})
	}
	for machine := range 180 {
		placement[machine] = 100 + machine/15
	}
	site{fleet: fleet, placement: placement}.expectConsolidated(t, 12)
}
