// Package peaks places virtual machines on hosts by their hourly loads.
//
// Machines, hosts, groups and hours are all named by their positions, from 0.
package peaks

import (
	"errors"
	"fmt"
)

// Machine is a virtual machine's use in each hour. Every profile in a fleet covers the same hours.
// The units are the caller's, such as millicores and MiB.
type Machine struct {
	CPU, Memory []uint32
	Pinned      bool
}

// Host is a host's capacity, in the same units.
type Host struct {
	CPU, Memory uint32
	// Drain marks a host that's to be emptied. It takes nothing, and its pinned machines stay.
	Drain bool
}

// Fleet is all that the controller knows, apart from where the machines are.
type Fleet struct {
	Machines []Machine
	Hosts    []Host
	// Apart lists groups of machines. None is moved to a host that holds another of its group.
	Apart [][]int
}

// Options says what a plan may do.
type Options struct {
	// Budget is the most moves that a plan may have. With 0, a call only reports.
	Budget int
	// Consolidate spends what overloads and draining leave of the budget on emptying other hosts.
	Consolidate bool
	// PerHost is the most moves of one wave that a host may take part in, leaving and arriving
	// counted together. With 0, no waves are planned.
	PerHost int
	// AtOnce is the most moves in one wave, or 0 for no limit. It needs a PerHost above 0.
	AtOnce int
}

// Move is one migration.
type Move struct {
	Machine, From, To int
}

// Resource is CPU or Memory.
type Resource string

const (
	CPU    Resource = "cpu"
	Memory Resource = "memory"
)

// Overload is an hour in which a host's machines need more of a resource than it has.
type Overload struct {
	Host, Hour     int
	Resource       Resource
	Load, Capacity int64
}

// Plan is what Rebalance decided.
type Plan struct {
	// Moves are to be made in this order, each after the one before it has finished, or by Waves.
	Moves []Move
	// Overloads are those that remain after the last move, by host, hour and resource.
	Overloads []Overload
	// Waves, if they were asked for, are Moves cut into sets that start together and finish in any
	// order. The next starts when all have finished. If a move fails, let its wave end, and then
	// plan again from where the machines are.
	Waves [][]Move
	// Drained lists the marked hosts that are empty after the last move, in rising order, including
	// any that were empty already. It only holds once every move has succeeded.
	Drained []int
}

var (
	// ErrInvalid is wrapped by the error for a request that makes no sense.
	ErrInvalid = errors.New("peaks: invalid request")
	// ErrStopped is wrapped by the error for a call that ran out of memory or met a bug.
	ErrStopped = errors.New("peaks: the library stopped")
)

// Rebalance plans moves that relieve the fleet's overloads, and then drain its marked hosts. The
// placement has each machine's host, and is rewritten to what it will be after those moves. On an
// error it's left as it was.
//
// Any number of goroutines may call at once, each with its own placement. They may share a fleet,
// which nothing may change during a call.
func Rebalance(fleet Fleet, placement []int, options Options) (Plan, error) {
	return rebalanceWithin(noMemoryLimit, fleet, placement, options)
}

const noMemoryLimit = 0

// rebalanceWithin gives the library at most this many bytes, so that a test can have it run out.
func rebalanceWithin(memoryLimit int, fleet Fleet, placement []int, options Options) (Plan, error) {
	// A call that stops makes no promise about what it was editing, so it gets a copy.
	draft := make([]int64, len(placement))
	for machine, host := range placement {
		draft[machine] = int64(host)
	}
	plan, err := callLibrary(memoryLimit, fleet, draft, options)
	if err != nil {
		return Plan{}, err
	}
	for machine, host := range draft {
		placement[machine] = int(host)
	}
	return plan, nil
}

func invalid(format string, args ...any) error {
	return fmt.Errorf("%w: %s", ErrInvalid, fmt.Sprintf(format, args...))
}
