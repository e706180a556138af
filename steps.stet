// How hard the search tries. Each stage takes some of these steps, starting with the cheapest.

// A detour is a move that only makes room for another, and none stands for any number of them. The
// depth is how many times over a machine may displace others.
pub table Step | max_detours: Int? | depth: Int {
  direct       | 0                 | 0
  one_detour   | 1                 | 1
  two_detours  | 2                 | 2
  many_detours | none              | 1
  deep_detours | none              | 2
}

// The most moves that a plan may have after this step, given how many it would have with no detour.
pub fn Step.limit(self, without_detours: Int, budget: Int) -> Int {
  if @max_detours is some(most) { min(without_detours + most, budget) } else { budget }
}
