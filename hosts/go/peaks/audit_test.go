package peaks_test

import (
	"errors"
	"reflect"
	"slices"
	"strings"
	"testing"
	"time"

	"example.com/peaks/peaks"
)

// These are the checks that the tests share. They make their own sums, and use none of the library's.

// expectPlan asks for a plan, and wants exactly this one and this final placement.
func expectPlan(t *testing.T, fleet peaks.Fleet, placement []int, options peaks.Options, want peaks.Plan, end []int) {
	t.Helper()
	plan, err := peaks.Rebalance(fleet, placement, options)
	if err != nil || !reflect.DeepEqual(plan, want) || !slices.Equal(placement, end) {
		t.Errorf("got %+v, %v and %v, but wanted %+v and %v", plan, placement, err, want, end)
	}
}

// expectStop checks all that a caller is promised of a call that stops.
func expectStop(t *testing.T, reason string, plan peaks.Plan, err error, placement, start []int) {
	t.Helper()
	if !errors.Is(err, peaks.ErrStopped) || errors.Is(err, peaks.ErrInvalid) || !strings.Contains(err.Error(), reason) {
		t.Errorf("wanted ErrStopped for %q, but got %v", reason, err)
	}
	if !reflect.DeepEqual(plan, peaks.Plan{}) || !slices.Equal(placement, start) {
		t.Errorf("a call that stopped gave %+v, and left the placement as %v", plan, placement)
	}
}

// overloadsOn sums one host's machines afresh.
func overloadsOn(fleet peaks.Fleet, host int, residents map[int]bool) (found []peaks.Overload) {
	hours := len(fleet.Machines[0].CPU)
	cpu, memory := make([]int64, hours), make([]int64, hours)
	for machine := range residents {
		for hour := range hours {
			cpu[hour] += int64(fleet.Machines[machine].CPU[hour])
			memory[hour] += int64(fleet.Machines[machine].Memory[hour])
		}
	}
	note := func(hour int, resource peaks.Resource, load int64, capacity uint32) {
		if load > int64(capacity) {
			found = append(found, peaks.Overload{Host: host, Hour: hour, Resource: resource, Load: load, Capacity: int64(capacity)})
		}
	}
	for hour := range hours {
		note(hour, peaks.CPU, cpu[hour], fleet.Hosts[host].CPU)
		note(hour, peaks.Memory, memory[hour], fleet.Hosts[host].Memory)
	}
	return found
}

func residentsOf(fleet peaks.Fleet, placement []int) []map[int]bool {
	residents := make([]map[int]bool, len(fleet.Hosts))
	for host := range residents {
		residents[host] = map[int]bool{}
	}
	for machine, host := range placement {
		residents[host][machine] = true
	}
	return residents
}

func groupsOf(fleet peaks.Fleet) map[int][][]int {
	groups := map[int][][]int{}
	for _, group := range fleet.Apart {
		for _, member := range group {
			groups[member] = append(groups[member], group)
		}
	}
	return groups
}

// planAndAudit asks for a plan, carries it out as a controller would, and checks every rule.
func planAndAudit(t *testing.T, fleet peaks.Fleet, placement []int, options peaks.Options) peaks.Plan {
	t.Helper()
	residents, groups := residentsOf(fleet, placement), groupsOf(fleet)
	plan, err := peaks.Rebalance(fleet, placement, options)
	if err != nil || len(plan.Moves) > options.Budget {
		t.Fatalf("got %d moves and %v", len(plan.Moves), err)
	}
	for _, move := range plan.Moves {
		if fleet.Machines[move.Machine].Pinned || !residents[move.From][move.Machine] {
			t.Fatalf("%+v takes a machine that's pinned or elsewhere", move)
		}
		if fleet.Hosts[move.To].Drain {
			t.Fatalf("%+v goes to a marked host", move)
		}
		for _, group := range groups[move.Machine] {
			if slices.ContainsFunc(group, func(other int) bool { return residents[move.To][other] }) {
				t.Fatalf("%+v brings rivals together", move)
			}
		}
		delete(residents[move.From], move.Machine)
		residents[move.To][move.Machine] = true
		if overloadsOn(fleet, move.To, residents[move.To]) != nil {
			t.Fatalf("%+v overloads its destination", move)
		}
	}

	for machine, host := range placement {
		if !residents[host][machine] {
			t.Fatalf("the moves don't put machine %d on host %d", machine, host)
		}
	}
	var remaining []peaks.Overload
	var drained []int
	for host, each := range fleet.Hosts {
		remaining = append(remaining, overloadsOn(fleet, host, residents[host])...)
		if each.Drain && len(residents[host]) == 0 {
			drained = append(drained, host)
		}
	}
	if !slices.Equal(plan.Drained, drained) {
		t.Fatalf("hosts %v are listed as drained, but %v are", plan.Drained, drained)
	}
	if !slices.Equal(plan.Overloads, remaining) {
		t.Fatalf("the %d overloads in the report aren't the %d that remain", len(plan.Overloads), len(remaining))
	}
	return plan
}

// auditWaves runs the waves as a controller would, and checks each at its fullest moment.
func auditWaves(t *testing.T, fleet peaks.Fleet, start []int, options peaks.Options, plan peaks.Plan) {
	t.Helper()
	if !slices.Equal(slices.Concat(plan.Waves...), plan.Moves) {
		t.Fatal("the waves aren't the list of moves")
	}
	residents, groups := residentsOf(fleet, start), groupsOf(fleet)
	for at, wave := range plan.Waves {
		if len(wave) == 0 || options.AtOnce > 0 && len(wave) > options.AtOnce {
			t.Fatalf("wave %d has %d moves", at, len(wave))
		}
		parts, moving := map[int]int{}, map[int]bool{}
		for _, move := range wave {
			parts[move.From]++
			parts[move.To]++
			if moving[move.Machine] || max(parts[move.From], parts[move.To]) > options.PerHost {
				t.Fatalf("%+v is one too many in wave %d", move, at)
			}
			for _, group := range groups[move.Machine] {
				if slices.ContainsFunc(group, func(other int) bool { return residents[move.To][other] }) {
					t.Fatalf("%+v may meet a rival in wave %d", move, at)
				}
			}
			moving[move.Machine], residents[move.To][move.Machine] = true, true
		}
		for _, move := range wave {
			if overloadsOn(fleet, move.To, residents[move.To]) != nil {
				t.Fatalf("wave %d may overload host %d", at, move.To)
			}
		}
		for _, move := range wave {
			delete(residents[move.From], move.Machine)
		}
	}
}

// outcome counts a plan's moves, the hosts that end up overloaded or drained, and the machines that
// are left on marked hosts.
type outcome struct{ moves, overloaded, drained, left int }

// timeLimit is how long a plan for a site and its audit should take.
const timeLimit = 10 * time.Second

// plan returns an audited plan and its placement, and leaves the site as it is.
func (s site) plan(t *testing.T, limit time.Duration, options peaks.Options) (peaks.Plan, []int) {
	t.Helper()
	end, start := slices.Clone(s.placement), time.Now()
	plan := planAndAudit(t, s.fleet, end, options)
	if took := time.Since(start); took > limit {
		t.Errorf("%+v took %v", options, took)
	}
	return plan, end
}

func (s site) expect(t *testing.T, budget int, want outcome) peaks.Plan {
	t.Helper()
	return s.expectWithin(t, timeLimit, budget, want)
}

func (s site) expectWithin(t *testing.T, limit time.Duration, budget int, want outcome) peaks.Plan {
	t.Helper()
	plan, end := s.plan(t, limit, peaks.Options{Budget: budget})
	got := outcome{moves: len(plan.Moves), overloaded: len(plan.Overloads), drained: len(plan.Drained)}
	for _, host := range end {
		if s.fleet.Hosts[host].Drain {
			got.left++
		}
	}
	if got != want {
		t.Errorf("%d hosts and a budget of %d gave %+v, and not %+v", len(s.fleet.Hosts), budget, got, want)
	}
	return plan
}
