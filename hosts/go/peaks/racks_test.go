package peaks_test

import (
	"math/rand/v2"
	"slices"
	"testing"
	"time"

	"example.com/peaks/peaks"
	"example.com/peaks/sample"
)

// These fleets have many like hosts, so the best plan is known from the way that they're built.

const ample = 1_000_000

// rack is hosts with the same processor capacity, and machines of these sizes on each.
type rack struct {
	hosts, capacity int
	machines        []int
	marked          bool
}

func times(count, size int) []int { return slices.Repeat([]int{size}, count) }

type site struct {
	fleet     peaks.Fleet
	placement []int
	// A call may take ten seconds, and this much more.
	grace time.Duration
}

func siteOf(racks ...rack) (s site) {
	for _, each := range racks {
		for range each.hosts {
			for _, size := range each.machines {
				s.fleet.Machines = append(s.fleet.Machines, peaks.Machine{CPU: []uint32{uint32(size)}, Memory: []uint32{0}})
				s.placement = append(s.placement, len(s.fleet.Hosts))
			}
			s.fleet.Hosts = append(s.fleet.Hosts, peaks.Host{CPU: uint32(each.capacity), Memory: 10, Drain: each.marked})
		}
	}
	return s
}

// renumbered returns the same site, with its hosts and its machines in a random order.
func (s site) renumbered(rng *rand.Rand) (next site) {
	hosts := rng.Perm(len(s.fleet.Hosts))
	next.fleet.Hosts = make([]peaks.Host, len(hosts))
	for was, host := range hosts {
		next.fleet.Hosts[host] = s.fleet.Hosts[was]
	}
	for _, was := range rng.Perm(len(s.placement)) {
		next.fleet.Machines = append(next.fleet.Machines, s.fleet.Machines[was])
		next.placement = append(next.placement, hosts[s.placement[was]])
	}
	return next
}

// outcome counts a plan's moves, the hosts that end up overloaded or drained, and the machines that
// are left on marked hosts.
type outcome struct{ moves, overloaded, drained, left int }

// plan returns an audited plan and its placement, and leaves the site as it is.
func (s site) plan(t *testing.T, options peaks.Options) (peaks.Plan, []int) {
	t.Helper()
	end, start := slices.Clone(s.placement), time.Now()
	plan := planAndAudit(t, s.fleet, end, options)
	if took := time.Since(start); took > 10*time.Second+s.grace {
		t.Errorf("%+v took %v", options, took)
	}
	return plan, end
}

func (s site) expect(t *testing.T, budget int, want outcome) peaks.Plan {
	t.Helper()
	plan, end := s.plan(t, peaks.Options{Budget: budget})
	got := outcome{moves: len(plan.Moves), overloaded: len(plan.Overloads), drained: len(plan.Drained)}
	for _, host := range end {
		if s.fleet.Hosts[host].Drain {
			got.left++
		}
	}
	if got != want {
		t.Errorf("%d hosts and a budget of %d gave %+v, and not %+v", len(s.fleet.Hosts), budget, got, want)
	}
	return plan
}

func TestRacks_DrainsMoreThanADozenHosts(t *testing.T) {
	s := siteOf(
		rack{hosts: 50, capacity: 64, machines: times(4, 16), marked: true},
		rack{hosts: 50, capacity: 64, machines: times(16, 4)},
		rack{hosts: 400, capacity: 8},
	)
	s.expect(t, 1_000, outcome{moves: 1_000, drained: 50})
	s.expect(t, ample, outcome{moves: 1_000, drained: 50})
}

// Five moves clear each of the first n hosts.
func manyOverloads(n int) site {
	return siteOf(
		rack{hosts: n, capacity: 79, machines: times(20, 4)},
		rack{hosts: n, capacity: 80, machines: times(80, 1)},
		rack{hosts: 2 * n, capacity: 3},
	)
}

func TestRacks_ClearsManyHostsThatNeedRoomMade(t *testing.T) {
	s := manyOverloads(500)
	s.expect(t, 5, outcome{moves: 5, overloaded: 499})
	s.expect(t, 2_500, outcome{moves: 2_500})
	s.expect(t, ample, outcome{moves: 2_500})
	manyOverloads(100).expect(t, ample, outcome{moves: 500})
}

// A hundred moves drain each of the first n hosts.
func largeDrain(n int) site {
	return siteOf(
		rack{hosts: n, capacity: 80, machines: times(20, 4), marked: true},
		rack{hosts: n, capacity: 80, machines: times(80, 1)},
		rack{hosts: 27 * n, capacity: 3},
	)
}

func TestRacks_DrainsManyHostsThatNeedRoomMade(t *testing.T) {
	s := largeDrain(100)
	s.expect(t, 5, outcome{moves: 5, left: 1_999})
	s.expect(t, 100, outcome{moves: 100, drained: 1, left: 1_980})
	s.expect(t, 10_000, outcome{moves: 10_000, drained: 100})
	s.expect(t, ample, outcome{moves: 10_000, drained: 100})
}

// amongHopeless puts the racks after n hosts whose overloads can't be lessened, and 20 full ones.
func amongHopeless(n int, racks ...rack) site {
	return siteOf(append([]rack{
		{hosts: n, capacity: 1_000, machines: times(11, 100)},
		{hosts: 20, capacity: 1_000, machines: times(10, 100)},
	}, racks...)...)
}

func TestRacks_DrainsAmongHopelessHosts(t *testing.T) {
	for _, n := range []int{100, 300, 3_000} {
		s := amongHopeless(n,
			rack{hosts: 1, capacity: 10, machines: []int{8}, marked: true},
			rack{hosts: 1, capacity: 10, machines: []int{3}},
			rack{hosts: 1, capacity: 4},
		)
		machine, host := 11*n+200, n+20
		want := []peaks.Move{{Machine: machine + 1, From: host + 1, To: host + 2}, {Machine: machine, From: host, To: host + 1}}
		if plan := s.expect(t, 9, outcome{moves: 2, overloaded: n, drained: 1}); !slices.Equal(plan.Moves, want) {
			t.Errorf("got %v, and not %v", plan.Moves, want)
		}
	}
}

func (s site) expectConsolidated(t *testing.T, most int) {
	t.Helper()
	plan, end := s.plan(t, peaks.Options{Budget: ample, Consolidate: true})
	slices.Sort(end)
	if used := len(slices.Compact(end)); used > most || len(plan.Overloads) > 0 {
		t.Errorf("%d hosts are in use where %d would do, and %d overloads remain", used, most, len(plan.Overloads))
	}
}

func TestRacks_FillsManyLargeHosts(t *testing.T) {
	siteOf(
		rack{hosts: 500, capacity: 100, machines: []int{1}},
		rack{hosts: 5_000, capacity: 10, machines: []int{4, 5}},
	).expectConsolidated(t, 500)
}

func TestRacks_FillsNewHostsInARealFleet(t *testing.T) {
	fleet, placement := sample.New(sample.Shape{Machines: 2_000, Hosts: 100, Hours: 24, Fill: 0.7, Seed: 1})
	fleet.Apart = nil
	for machine := range placement {
		fleet.Machines[machine].Pinned = false
	}
	for range 12 {
		fleet.Hosts = append(fleet.Hosts, peaks.Host{CPU: 8 * fleet.Hosts[0].CPU, Memory: 8 * fleet.Hosts[0].Memory})
	}
	for machine := range 180 {
		placement[machine] = 100 + machine/15
	}
	site{fleet: fleet, placement: placement}.expectConsolidated(t, 12)
}
