//go:build buggy

package peaks_test

import (
	"slices"
	"testing"

	"example.com/peaks/peaks"
)

// test/buggy.sh runs this, with a library that spoils the placement and then panics.
func TestABugChangesNothing(t *testing.T) {
	fleet, start := dayAndNight()
	draft := []int64{0, 0, 1}
	if _, err := peaks.CallLibrary(0, fleet, draft, peaks.Options{Budget: 5}); err == nil || draft[0] == 0 {
		t.Fatalf("the library has to spoil its placement and stop, but gave %v and %v", draft, err)
	}

	placement := slices.Clone(start)
	plan, err := peaks.Rebalance(fleet, placement, peaks.Options{Budget: 5})
	expectStop(t, "a planted bug", plan, err, placement, start)

	// That library answers a call with no budget, which shows that it can still be called.
	expectPlan(t, fleet, placement, peaks.Options{}, peaks.Plan{}, start)
}
