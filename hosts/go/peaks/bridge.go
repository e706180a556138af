package peaks

// #cgo LDFLAGS: ${SRCDIR}/lib/libpeaks.a
// #include <stdlib.h>
// #include "lib/peaks.h"
import "C"

import (
	_ "embed"
	"fmt"
	"runtime"
	"unsafe"
)

// Embedding the archive makes Go's build cache notice when it changes.
//
//go:embed lib/libpeaks.a
var _ string

var errOutOfMemory = fmt.Errorf("%w: out of memory", ErrStopped)

func callLibrary(memoryLimit int, fleet Fleet, placement []int64, options Options) (Plan, error) {
	// The reason for a stop is kept by thread.
	runtime.LockOSThread()
	defer runtime.UnlockOSThread()

	// All that the call allocates, including its result, is freed with this heap.
	heap := (*C.peaks_Heap)(C.calloc(1, C.sizeof_peaks_Heap))
	if heap == nil {
		return Plan{}, errOutOfMemory
	}
	defer C.free(unsafe.Pointer(heap))
	defer C.peaks_free_heap(heap)
	heap.limit = C.size_t(memoryLimit)

	var pins runtime.Pinner
	defer pins.Unpin()
	lent := lendFleet(&pins, fleet)
	edited := C.peaks_MutableIntSlice{data: (*C.int64_t)(pin(&pins, placement)), size: count(placement)}

	goal := C.peaks_Goal(C.peaks_Goal_relieve)
	if options.Consolidate {
		goal = C.peaks_Goal_consolidate
	}
	limits := C.peaks_Limits{per_host: C.int64_t(options.PerHost), at_once: C.int64_t(options.AtOnce)}

	var result C.peaks_PlanOrProblem
	status := C.peaks_try_rebalance(heap, &lent, edited, C.int64_t(options.Budget), goal, &limits, &result)
	if status == C.peaks_OUT_OF_MEMORY {
		return Plan{}, errOutOfMemory
	}
	if status != C.peaks_RETURNED {
		return Plan{}, fmt.Errorf("%w: %s", ErrStopped, C.GoString(C.peaks_stopped()))
	}
	if result.kind == C.peaks_PlanOrProblem_failed {
		return Plan{}, readProblem((*C.peaks_Problem)(unsafe.Pointer(&result.anon0)))
	}
	return readPlan((*C.peaks_Plan)(unsafe.Pointer(&result.anon0))), nil
}

// pin lets C hold the address of a slice's items until the pinner is released.
func pin[T any](pins *runtime.Pinner, items []T) unsafe.Pointer {
	if len(items) == 0 {
		return nil
	}
	pins.Pin(&items[0])
	return unsafe.Pointer(&items[0])
}

func count[T any](items []T) C.size_t { return C.size_t(len(items)) }

// lendFleet describes the fleet to the library, which reads the profiles where they lie. Each
// list's capacity is left 0, which says that the library doesn't own it.
func lendFleet(pins *runtime.Pinner, fleet Fleet) C.peaks_Fleet {
	lend := func(profile []uint32) C.peaks_U32List {
		return C.peaks_U32List{data: (*C.uint32_t)(pin(pins, profile)), size: count(profile)}
	}
	machines := make([]C.peaks_Machine, len(fleet.Machines))
	for i, each := range fleet.Machines {
		machines[i] = C.peaks_Machine{cpu: lend(each.CPU), memory: lend(each.Memory), is_pinned: C.bool(each.Pinned)}
	}

	hosts := make([]C.peaks_Host, len(fleet.Hosts))
	for i, each := range fleet.Hosts {
		hosts[i] = C.peaks_Host{cpu: C.uint32_t(each.CPU), memory: C.uint32_t(each.Memory), is_draining: C.bool(each.Drain)}
	}

	groups := make([]C.peaks_IntList, len(fleet.Apart))
	for i, group := range fleet.Apart {
		members := make([]int64, len(group))
		for j, member := range group {
			members[j] = int64(member)
		}
		groups[i] = C.peaks_IntList{data: (*C.int64_t)(pin(pins, members)), size: count(members)}
	}

	return C.peaks_Fleet{
		machines: C.peaks_MachineList{data: (*C.peaks_Machine)(pin(pins, machines)), size: count(machines)},
		hosts:    C.peaks_HostList{data: (*C.peaks_Host)(pin(pins, hosts)), size: count(hosts)},
		apart:    C.peaks_IntListList{data: (*C.peaks_IntList)(pin(pins, groups)), size: count(groups)},
	}
}

func readMoves(from C.peaks_MoveList) (moves []Move) {
	for _, each := range unsafe.Slice(from.data, from.size) {
		moves = append(moves, Move{Machine: int(each.machine), From: int(each.from), To: int(each.to)})
	}
	return moves
}

func readPlan(from *C.peaks_Plan) Plan {
	plan := Plan{Moves: readMoves(from.moves)}
	for _, each := range unsafe.Slice(from.waves.data, from.waves.size) {
		plan.Waves = append(plan.Waves, readMoves(each))
	}
	for _, each := range unsafe.Slice(from.overloads.data, from.overloads.size) {
		resource := CPU
		if each.resource == C.peaks_Resource_memory {
			resource = Memory
		}
		plan.Overloads = append(plan.Overloads, Overload{
			Host:     int(each.host),
			Hour:     int(each.hour),
			Resource: resource,
			Load:     int64(each.load),
			Capacity: int64(each.capacity),
		})
	}
	for _, host := range unsafe.Slice(from.drained.data, from.drained.size) {
		plan.Drained = append(plan.Drained, int(host))
	}
	return plan
}

func readProblem(problem *C.peaks_Problem) error {
	// This is only set for the cases that name a machine or a group.
	position := *(*int64)(unsafe.Pointer(&problem.anon0))
	switch problem.kind {
	case C.peaks_Problem_no_hours:
		return invalid("machine 0's CPU profile has no hours")
	case C.peaks_Problem_uneven_profile:
		return invalid("a profile of machine %d isn't as long as machine 0's CPU profile", position)
	case C.peaks_Problem_wrong_placement_size:
		return invalid("the placement doesn't have one entry for each machine")
	case C.peaks_Problem_unknown_host:
		return invalid("machine %d is on a host that doesn't exist", position)
	case C.peaks_Problem_unknown_machine:
		return invalid("group %d names a machine that doesn't exist", position)
	case C.peaks_Problem_negative_budget:
		return invalid("the budget is negative")
	case C.peaks_Problem_negative_limit:
		return invalid("PerHost or AtOnce is negative")
	case C.peaks_Problem_limit_without_waves:
		return invalid("AtOnce is set, but PerHost is 0")
	}
	panic(fmt.Sprintf("peaks: the library gave problem %d, which this package doesn't know", problem.kind))
}
