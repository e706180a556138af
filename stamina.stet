// Bounds the effort that's wasted on making room, so that a large fleet that's hopelessly full
// doesn't take many minutes. Only the dead ends of work that's thrown away are counted, so a search
// that keeps gaining never tires. Machines can always go where there's already room.

// How many dead ends each stage may waste in a call.
pub const stage_allowance = 250_000

// A task may waste this many even if the others have used up its stage's allowance.
const task_reserve = 25_000

pub type Stage = relief | draining | consolidation

// What room is made for. The quick tasks only serve to put the work that takes few moves first.
pub table Task  | stage: Stage {
  quick_cure    | :relief
  any_cure      | :relief
  easing        | :relief
  quick_drain   | :draining
  whole_drain   | :draining
  partial_drain | :draining
  deep_drain    | :draining
  emptying      | :consolidation
  filling       | :consolidation
}

pub type Stamina { wasted_by_task: List<Int> }

pub fn Stamina.new() -> Stamina { Stamina { wasted_by_task: List.filled(Task.all.size, 0) } }

// How many more dead ends the task may waste.
pub fn Stamina.left(self, task: Task) -> Int {
  by_stage =
    Task.all.sum(each => if each.stage == task.stage { @wasted_by_task[Int(each)] } else { 0 })
  max(stage_allowance - by_stage, task_reserve - @wasted_by_task[Int(task)])
}

pub fn Stamina.is_tired(self, task: Task) -> Bool { @left(task) <= 0 }

pub fn Stamina.waste(edit self, task: Task, dead_ends: Int) {
  @wasted_by_task[Int(task)] += dead_ends
}

// Gives a stage back what it has wasted since the earlier count.
pub fn Stamina.restore(edit self, stage: Stage, earlier: Stamina) {
  for at, task in Task.all {
    if task.stage == stage { @wasted_by_task[at] = earlier.wasted_by_task[at] }
  }
}
