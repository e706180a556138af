// Package sample makes up fleets, in place of a controller's monitoring data.
package sample

import (
	"math"
	"math/rand/v2"

	"example.com/peaks/peaks"
)

// Shape describes a fleet to make up. Its counts have to be at least 1.
type Shape struct {
	Machines, Hosts, Hours int
	// Fill is the share of all processors that's in use in the fleet's busiest hour.
	Fill float64
	Seed uint64
}

// New returns machines that peak in the morning, the afternoon or the night, dealt out to equal
// hosts with no regard for that. One in 20 is pinned, and one in 10 is in a group of three.
func New(shape Shape) (peaks.Fleet, []int) {
	rng := rand.New(rand.NewPCG(shape.Seed, 0))
	var fleet peaks.Fleet
	placement := make([]int, shape.Machines)
	cpuByHour := make([]float64, shape.Hours)
	totalMemory := 0.0
	for i := range placement {
		machine := newMachine(rng, shape.Hours)
		for hour, amount := range machine.CPU {
			cpuByHour[hour] += float64(amount)
		}
		totalMemory += float64(machine.Memory[0])
		fleet.Machines = append(fleet.Machines, machine)
		placement[i] = i % shape.Hosts
		if i%30 == 2 {
			fleet.Apart = append(fleet.Apart, []int{i - 2, i - 1, i})
		}
	}

	busiest := 0.0
	for _, total := range cpuByHour {
		busiest = max(busiest, total)
	}
	capacity := func(total float64) uint32 {
		return uint32(min(total/shape.Fill/float64(shape.Hosts), math.MaxUint32))
	}
	for range shape.Hosts {
		fleet.Hosts = append(fleet.Hosts, peaks.Host{CPU: capacity(busiest), Memory: capacity(1.15 * totalMemory)})
	}
	return fleet, placement
}

func newMachine(rng *rand.Rand, hours int) peaks.Machine {
	cores := float64(int(1) << rng.IntN(4))
	peakHour := []float64{2, 10, 15}[rng.IntN(3)] + rng.NormFloat64()
	memory := cores * (1024 + 1024*rng.Float64())
	machine := peaks.Machine{Pinned: rng.IntN(20) == 0}
	for hour := range hours {
		wave := math.Pow((1+math.Cos((float64(hour)-peakHour)*math.Pi/12))/2, 3)
		machine.CPU = append(machine.CPU, uint32(1000*cores*(0.1+0.8*wave+0.1*rng.Float64())))
		machine.Memory = append(machine.Memory, uint32(memory*(0.9+0.1*wave)))
	}
	return machine
}
