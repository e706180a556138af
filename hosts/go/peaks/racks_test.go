package peaks_test

import (
	"slices"
	"testing"
	"time"

	"example.com/peaks/peaks"
)

// These fleets have many like hosts, so the best plan is known from the way that they're built.

const ample = 1_000_000

// rack is hosts with the same processor capacity, and machines of these sizes on each.
type rack struct {
	hosts, capacity int
	machines        []int
	marked          bool
}

func times(count, size int) []int { return slices.Repeat([]int{size}, count) }

type site struct {
	fleet     peaks.Fleet
	placement []int
}

func siteOf(racks ...rack) (s site) {
	for _, each := range racks {
		for range each.hosts {
			for _, size := range each.machines {
				s.fleet.Machines = append(s.fleet.Machines, peaks.Machine{CPU: []uint32{uint32(size)}, Memory: []uint32{0}})
				s.placement = append(s.placement, len(s.fleet.Hosts))
			}
			s.fleet.Hosts = append(s.fleet.Hosts, peaks.Host{CPU: uint32(each.capacity), Memory: 10, Drain: each.marked})
		}
	}
	return s
}

// outcome counts a plan's moves, the hosts that end up overloaded or drained, and the machines that
// are left on marked hosts.
type outcome struct{ moves, overloaded, drained, left int }

// plan returns an audited plan and its placement, and leaves the site as it is.
func (s site) plan(t *testing.T, options peaks.Options) (peaks.Plan, []int) {
	t.Helper()
	end, start := slices.Clone(s.placement), time.Now()
	plan := planAndAudit(t, s.fleet, end, options)
	if took := time.Since(start); took > 10*time.Second {
		t.Errorf("%+v took %v", options, took)
	}
	return plan, end
}

func (s site) expect(t *testing.T, budget int, want outcome) peaks.Plan {
	t.Helper()
	plan, end := s.plan(t, peaks.Options{Budget: budget})
	got := outcome{moves: len(plan.Moves), overloaded: len(plan.Overloads), drained: len(plan.Drained)}
	for _, host := range end {
		if s.fleet.Hosts[host].Drain {
			got.left++
		}
	}
	if got != want {
		t.Errorf("%d hosts and a budget of %d gave %+v, and not %+v", len(s.fleet.Hosts), budget, got, want)
	}
	return plan
}

func TestDrainsMoreThanADozenHosts(t *testing.T) {
	s := siteOf(
		rack{hosts: 50, capacity: 64, machines: times(4, 16), marked: true},
		rack{hosts: 50, capacity: 64, machines: times(16, 4)},
		rack{hosts: 400, capacity: 8},
	)
	s.expect(t, 1_000, outcome{moves: 1_000, drained: 50})
	s.expect(t, ample, outcome{moves: 1_000, drained: 50})
}
