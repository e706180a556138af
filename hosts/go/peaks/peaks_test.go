package peaks_test

import (
	"errors"
	"slices"
	"strings"
	"testing"

	"example.com/peaks/peaks"
)

func TestMovesAndRewritesThePlacement(t *testing.T) {
	fleet, placement := dayAndNight()
	want := peaks.Plan{Moves: []peaks.Move{{Machine: 1, From: 0, To: 1}}}
	expectPlan(t, fleet, placement, peaks.Options{Budget: 5}, want, []int{0, 1, 1})
}

func TestListsWavesWhenAsked(t *testing.T) {
	fleet, placement := dayAndNight()
	moves := []peaks.Move{{Machine: 1, From: 0, To: 1}}
	want := peaks.Plan{Moves: moves, Waves: [][]peaks.Move{moves}}
	expectPlan(t, fleet, placement, peaks.Options{Budget: 5, PerHost: 1}, want, []int{0, 1, 1})
}

func TestReportsWhatMayNotBeMoved(t *testing.T) {
	want := peaks.Plan{Overloads: []peaks.Overload{
		{Host: 0, Hour: 0, Resource: peaks.CPU, Load: 14, Capacity: 10},
		{Host: 0, Hour: 1, Resource: peaks.Memory, Load: 9, Capacity: 8},
	}}
	fleet, placement := dayAndNight()
	expectPlan(t, fleet, placement, peaks.Options{Budget: 0}, want, []int{0, 0, 1})
	fleet.Apart = [][]int{nil, {1, 2}}
	expectPlan(t, fleet, placement, peaks.Options{Budget: 5}, want, []int{0, 0, 1})
}

func TestConsolidatesOnlyWhenAsked(t *testing.T) {
	fleet, _ := dayAndNight()
	fleet.Machines = fleet.Machines[1:]
	expectPlan(t, fleet, []int{0, 1}, peaks.Options{Budget: 5}, peaks.Plan{}, []int{0, 1})
	want := peaks.Plan{Moves: []peaks.Move{{Machine: 0, From: 0, To: 1}}}
	expectPlan(t, fleet, []int{0, 1}, peaks.Options{Budget: 5, Consolidate: true}, want, []int{1, 1})
}

func TestEmptyFleet(t *testing.T) {
	expectPlan(t, peaks.Fleet{}, nil, peaks.Options{Budget: 5}, peaks.Plan{}, nil)
}

func TestRefusals(t *testing.T) {
	type request struct {
		fleet     peaks.Fleet
		placement []int
		options   peaks.Options
	}
	for message, spoil := range map[string]func(*request){
		"has no hours":           func(r *request) { r.fleet.Machines[0].CPU = nil },
		"a profile of machine 2": func(r *request) { r.fleet.Machines[2].Memory = nil },
		"one entry for each":     func(r *request) { r.placement = r.placement[:2] },
		"machine 2 is on a host": func(r *request) { r.placement[2] = -1 },
		"group 1 names":          func(r *request) { r.fleet.Apart = [][]int{{0}, {3}} },
		"budget is negative":     func(r *request) { r.options.Budget = -1 },
		"AtOnce is negative":     func(r *request) { r.options.PerHost, r.options.AtOnce = 2, -1 },
		"PerHost or AtOnce is":   func(r *request) { r.options.PerHost = -1 },
		"but PerHost is 0":       func(r *request) { r.options.AtOnce = 5 },
		// Cut to 32 bits, these would name a host and a machine that exist.
		"machine 1 is on a host": func(r *request) { r.placement[1] = 1 << 32 },
		"group 0 names":          func(r *request) { r.fleet.Apart = [][]int{{1 << 32}} },
	} {
		r := request{options: peaks.Options{Budget: 5}}
		r.fleet, r.placement = dayAndNight()
		spoil(&r)
		before := slices.Clone(r.placement)
		_, err := peaks.Rebalance(r.fleet, r.placement, r.options)
		if !errors.Is(err, peaks.ErrInvalid) || !strings.Contains(err.Error(), message) {
			t.Errorf("wanted %q, but got %v", message, err)
		}
		if !slices.Equal(r.placement, before) {
			t.Errorf("%q changed the placement", message)
		}
	}
}
