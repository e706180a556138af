// Demo plays the controller. It makes up a fleet, asks for a plan and prints it.
package main

import (
	"flag"
	"fmt"
	"log"
	"maps"
	"slices"
	"strconv"
	"strings"
	"time"

	"example.com/peaks/peaks"
	"example.com/peaks/sample"
)

const (
	maxLines       = 10
	maxMovesInLine = 6
)

func main() {
	log.SetFlags(0)
	var shape sample.Shape
	var options peaks.Options
	flag.IntVar(&shape.Machines, "machines", 200, "how many machines")
	flag.IntVar(&shape.Hosts, "hosts", 10, "how many hosts")
	flag.IntVar(&shape.Hours, "hours", 24, "how many hours each profile has")
	flag.Float64Var(&shape.Fill, "fill", 0.8, "the share of all processors in use in the busiest hour")
	flag.Uint64Var(&shape.Seed, "seed", 1, "which fleet to make up")
	flag.IntVar(&options.Budget, "budget", 100, "the most moves")
	flag.BoolVar(&options.Consolidate, "consolidate", false, "also empty hosts")
	flag.IntVar(&options.PerHost, "per-host", 0, "the most moves of a wave for one host, or 0 for no waves")
	flag.IntVar(&options.AtOnce, "at-once", 0, "the most moves in a wave, or 0 for no limit")
	drain := flag.String("drain", "", "the hosts to drain, such as 2,5")
	flag.Parse()
	if shape.Machines < 1 || shape.Hosts < 1 || shape.Hours < 1 || !(shape.Fill > 0) {
		log.Fatal("machines, hosts, hours and fill have to be above 0")
	}
	fleet, placement := sample.New(shape)
	if *drain != "" {
		markHosts(fleet.Hosts, *drain)
	}

	// With no budget, a call only reports.
	report, err := peaks.Rebalance(fleet, placement, peaks.Options{})
	if err != nil {
		log.Fatal(err)
	}
	fmt.Println("Before:", describe(placement, report.Overloads))

	start := time.Now()
	plan, err := peaks.Rebalance(fleet, placement, options)
	if err != nil {
		log.Fatal(err)
	}
	fmt.Printf("Moves:  %d, found in %v\n", len(plan.Moves), time.Since(start).Round(100*time.Microsecond))
	printSome(plan.Moves, func(move peaks.Move) string {
		return fmt.Sprintf("machine %d from host %d to host %d", move.Machine, move.From, move.To)
	})
	if options.PerHost > 0 {
		fmt.Printf("Waves:  %d\n", len(plan.Waves))
		printSome(plan.Waves, describeWave)
	}

	fmt.Println("After: ", describe(placement, plan.Overloads))
	printSome(plan.Overloads, func(each peaks.Overload) string {
		return fmt.Sprintf("host %d, hour %d: %s %d of %d", each.Host, each.Hour, each.Resource, each.Load, each.Capacity)
	})
	if *drain != "" {
		fmt.Println("Drained:", plan.Drained)
		printUndrained(fleet, placement)
	}
}

func markHosts(hosts []peaks.Host, list string) {
	for _, word := range strings.Split(list, ",") {
		host, err := strconv.Atoi(strings.TrimSpace(word))
		if err != nil || host < 0 || host >= len(hosts) {
			log.Fatalf("can't drain %q, as the hosts are 0 to %d", word, len(hosts)-1)
		}
		hosts[host].Drain = true
	}
}

func printUndrained(fleet peaks.Fleet, placement []int) {
	left, pinned := map[int]int{}, map[int]int{}
	for machine, host := range placement {
		if fleet.Hosts[host].Drain {
			left[host]++
			if fleet.Machines[machine].Pinned {
				pinned[host]++
			}
		}
	}
	printSome(slices.Sorted(maps.Keys(left)), func(host int) string {
		return fmt.Sprintf("host %d still holds %d (%d pinned)", host, left[host], pinned[host])
	})
}

func describe(placement []int, overloads []peaks.Overload) string {
	used, overloaded := map[int]bool{}, map[int]bool{}
	for _, host := range placement {
		used[host] = true
	}
	for _, each := range overloads {
		overloaded[each.Host] = true
	}
	return fmt.Sprintf("%d overloads, on %d of the %d hosts in use", len(overloads), len(overloaded), len(used))
}

// describeWave writes a move of machine 1 from host 0 to host 2 as 1:0→2.
func describeWave(wave []peaks.Move) string {
	var parts []string
	for _, move := range wave[:min(len(wave), maxMovesInLine)] {
		parts = append(parts, fmt.Sprintf("%d:%d→%d", move.Machine, move.From, move.To))
	}
	if len(wave) > maxMovesInLine {
		parts = append(parts, fmt.Sprintf("and %d more", len(wave)-maxMovesInLine))
	}
	return "[" + strings.Join(parts, ", ") + "]"
}

func printSome[T any](items []T, line func(T) string) {
	for _, item := range items[:min(len(items), maxLines)] {
		fmt.Println("  " + line(item))
	}
	if len(items) > maxLines {
		fmt.Printf("  and %d more\n", len(items)-maxLines)
	}
}
