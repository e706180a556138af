package peaks_test

import (
	"reflect"
	"slices"
	"sync"
	"testing"

	"example.com/peaks/peaks"
	"example.com/peaks/sample"
)

// The limit rises in small steps, so that the call gets further each time before it runs out.
func TestRunningOutOfMemoryChangesNothing(t *testing.T) {
	runOutOfMemory(t, peaks.Options{Budget: 3})
	runOutOfMemory(t, peaks.Options{Budget: 3, PerHost: 1})
}

func runOutOfMemory(t *testing.T, options peaks.Options) {
	fleet, start := sample.New(sample.Shape{Machines: 60, Hosts: 6, Hours: 24, Fill: 1.1})
	end := slices.Clone(start)
	want := planAndAudit(t, fleet, end, options)
	if len(want.Moves) == 0 || len(want.Overloads) == 0 {
		t.Fatalf("this needs both moves and overloads, but got %+v", want)
	}

	for stops := range 10_000 {
		placement := slices.Clone(start)
		plan, err := peaks.RebalanceWithin(1+64*stops, fleet, placement, options)
		if err != nil {
			expectStop(t, "out of memory", plan, err, placement, start)
			continue
		}
		if stops == 0 || !reflect.DeepEqual(plan, want) || !slices.Equal(placement, end) {
			t.Errorf("after %d stops, got %+v and %v", stops, plan, placement)
		}
		return
	}
	t.Error("no limit was enough")
}

func TestACallThatStopsDoesNotDisturbOthers(t *testing.T) {
	fleet, start := sample.New(sample.Shape{Machines: 2_000, Hosts: 100, Hours: 24, Fill: 0.9})
	options := peaks.Options{Budget: noLimit}
	end := slices.Clone(start)
	want := planAndAudit(t, fleet, end, options)
	var callers sync.WaitGroup
	for caller := range 8 {
		callers.Add(1)
		go func() {
			defer callers.Done()
			for range 10 {
				placement := slices.Clone(start)
				plan, err := peaks.RebalanceWithin(1+10_000*caller, fleet, placement, options)
				expectStop(t, "out of memory", plan, err, placement, start)
				expectPlan(t, fleet, placement, options, want, end)
			}
		}()
	}
	callers.Wait()
}
