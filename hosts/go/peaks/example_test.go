package peaks_test

import (
	"fmt"
	"log"

	"example.com/peaks/peaks"
)

func ExampleRebalance() {
	fleet := peaks.Fleet{
		Machines: []peaks.Machine{ // Two hours: noon and midnight.
			{CPU: []uint32{7, 1}, Memory: []uint32{4, 4}, Pinned: true},
			{CPU: []uint32{7, 1}, Memory: []uint32{4, 4}},
			{CPU: []uint32{1, 7}, Memory: []uint32{4, 4}},
		},
		Hosts: []peaks.Host{{CPU: 10, Memory: 16}, {CPU: 10, Memory: 16}},
		Apart: [][]int{{0, 2}},
	}
	placement := []int{0, 0, 1} // Host 0 needs 14 at noon.

	plan, err := peaks.Rebalance(fleet, placement, peaks.Options{Budget: 5})
	if err != nil {
		log.Fatal(err)
	}
	fmt.Printf("%+v %v\n", plan, placement)
	// Output: {Moves:[{Machine:1 From:0 To:1}] Overloads:[] Waves:[] Drained:[]} [0 1 1]
}
