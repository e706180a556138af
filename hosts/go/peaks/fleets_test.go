package peaks_test

import (
	"math/rand/v2"
	"slices"

	"example.com/peaks/peaks"
)

// These are the fleets that the tests share, and the means to build more.

// noLimit is a budget, or a limit for waves, that no test's plan reaches.
const noLimit = 1 << 30

// Two day machines overload host 0, and host 1 is only busy at night.
func dayAndNight() (peaks.Fleet, []int) {
	return peaks.Fleet{
		Machines: []peaks.Machine{
			{CPU: []uint32{7, 1}, Memory: []uint32{4, 5}, Pinned: true},
			{CPU: []uint32{7, 1}, Memory: []uint32{4, 4}},
			{CPU: []uint32{1, 7}, Memory: []uint32{4, 4}},
		},
		Hosts: []peaks.Host{{CPU: 10, Memory: 8}, {CPU: 10, Memory: 8}},
	}, []int{0, 0, 1}
}

// rack is hosts with the same processor capacity, and machines of these sizes on each.
type rack struct {
	hosts, capacity int
	machines        []int
	marked          bool
}

func times(count, size int) []int { return slices.Repeat([]int{size}, count) }

// site is a fleet, and where its machines start.
type site struct {
	fleet     peaks.Fleet
	placement []int
}

// siteOf builds a fleet of one hour, whose machines use no memory and whose hosts have 10 of it.
func siteOf(racks ...rack) (s site) {
	for _, each := range racks {
		for range each.hosts {
			for _, size := range each.machines {
				s.fleet.Machines = append(s.fleet.Machines, peaks.Machine{CPU: []uint32{uint32(size)}, Memory: []uint32{0}})
				s.placement = append(s.placement, len(s.fleet.Hosts))
			}
			s.fleet.Hosts = append(s.fleet.Hosts, peaks.Host{CPU: uint32(each.capacity), Memory: 10, Drain: each.marked})
		}
	}
	return s
}

// renumbered returns the same site, with its hosts and its machines in a random order.
func (s site) renumbered(rng *rand.Rand) (next site) {
	hosts := rng.Perm(len(s.fleet.Hosts))
	next.fleet.Hosts = make([]peaks.Host, len(hosts))
	for was, host := range hosts {
		next.fleet.Hosts[host] = s.fleet.Hosts[was]
	}
	for _, was := range rng.Perm(len(s.placement)) {
		next.fleet.Machines = append(next.fleet.Machines, s.fleet.Machines[was])
		next.placement = append(next.placement, hosts[s.placement[was]])
	}
	return next
}

// Five moves clear each of the first n hosts.
func manyOverloads(n int) site {
	return siteOf(
		rack{hosts: n, capacity: 79, machines: times(20, 4)},
		rack{hosts: n, capacity: 80, machines: times(80, 1)},
		rack{hosts: 2 * n, capacity: 3},
	)
}

// A hundred moves drain each of the first n hosts.
func largeDrain(n int) site {
	return siteOf(
		rack{hosts: n, capacity: 80, machines: times(20, 4), marked: true},
		rack{hosts: n, capacity: 80, machines: times(80, 1)},
		rack{hosts: 27 * n, capacity: 3},
	)
}

// amongHopeless puts the racks after n hosts whose overloads can't be lessened, and 20 full ones.
func amongHopeless(n int, racks ...rack) site {
	return siteOf(append([]rack{
		{hosts: n, capacity: 1_000, machines: times(11, 100)},
		{hosts: 20, capacity: 1_000, machines: times(10, 100)},
	}, racks...)...)
}
