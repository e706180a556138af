package peaks_test

import (
	"math"
	"math/rand/v2"
	"slices"
	"testing"

	"example.com/peaks/peaks"
)

// These numbers are large enough to show a conversion that drops bits, on the way in or out.

func TestReportsLargeAmountsExactly(t *testing.T) {
	machine := peaks.Machine{CPU: []uint32{math.MaxUint32, 0}, Memory: []uint32{0, 1<<31 + 1}}
	fleet := peaks.Fleet{
		Machines: slices.Repeat([]peaks.Machine{machine}, 1_001),
		Hosts:    []peaks.Host{{CPU: math.MaxUint32, Memory: 1 << 31}},
	}
	want := peaks.Plan{Overloads: []peaks.Overload{
		{Hour: 0, Resource: peaks.CPU, Load: 4_299_262_262_295, Capacity: 4_294_967_295},
		{Hour: 1, Resource: peaks.Memory, Load: 2_149_631_132_649, Capacity: 2_147_483_648},
	}}
	expectPlan(t, fleet, make([]int, 1_001), peaks.Options{Budget: 5}, want, make([]int, 1_001))
}

func TestReportsLateHostsAndHours(t *testing.T) {
	const last = 70_000
	for _, at := range []struct{ host, hour int }{{last, 0}, {0, last}} {
		profile := append(make([]uint32, at.hour), 1)
		fleet := peaks.Fleet{
			Machines: []peaks.Machine{{CPU: profile, Memory: make([]uint32, len(profile))}},
			Hosts:    make([]peaks.Host, at.host+1),
		}
		want := peaks.Plan{Overloads: []peaks.Overload{{Host: at.host, Hour: at.hour, Resource: peaks.CPU, Load: 1}}}
		expectPlan(t, fleet, []int{at.host}, peaks.Options{}, want, []int{at.host})
	}
}

func TestALargeBudgetIsNotCutShort(t *testing.T) {
	for _, budget := range []int{1 << 31, 1 << 32, math.MaxInt} {
		fleet, placement := dayAndNight()
		want := peaks.Plan{Moves: []peaks.Move{{Machine: 1, From: 0, To: 1}}}
		expectPlan(t, fleet, placement, peaks.Options{Budget: budget}, want, []int{0, 1, 1})
	}
}

func TestPlansWithAmountsOfAnySize(t *testing.T) {
	rng := rand.New(rand.NewPCG(1, 0))
	profile := func() []uint32 { return []uint32{rng.Uint32() >> rng.IntN(3), rng.Uint32() >> rng.IntN(3)} }
	moves, largeLoads := 0, 0
	for range 200 {
		var fleet peaks.Fleet
		var placement []int
		for range 6 {
			fleet.Hosts = append(fleet.Hosts, peaks.Host{CPU: 1<<31 | rng.Uint32(), Memory: 1<<31 | rng.Uint32()})
		}
		for range 12 {
			fleet.Machines = append(fleet.Machines, peaks.Machine{CPU: profile(), Memory: profile()})
			placement = append(placement, rng.IntN(len(fleet.Hosts)))
		}
		plan := planAndAudit(t, fleet, placement, peaks.Options{Budget: rng.IntN(8)})
		moves += len(plan.Moves)
		for _, each := range plan.Overloads {
			if each.Load > math.MaxUint32 {
				largeLoads++
			}
		}
	}
	if moves < 100 || largeLoads < 100 {
		t.Errorf("these fleets only gave %d moves, and %d loads past 32 bits", moves, largeLoads)
	}
}
