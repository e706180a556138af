//go:build buggy

package peaks_test

import (
	"slices"
	"testing"

	"example.com/peaks/peaks"
)

// test/buggy.sh runs this, with a library that spoils the placement and then panics.
func TestABugChangesNothing(t *testing.T) {
	fleet, start := dayAndNight()
	placement := slices.Clone(start)
	plan, err := peaks.Rebalance(fleet, placement, peaks.Options{Budget: 5})
	expectStop(t, "a planted bug", plan, err, placement, start)

	// That library answers a call with no budget, which shows that it can still be called.
	expectPlan(t, fleet, placement, peaks.Options{}, peaks.Plan{}, start)
}
