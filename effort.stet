// Decides when the search gives up, so that a large fleet that's too full doesn't take many
// minutes.
//
// Effort is counted in dead ends, such as a machine that fits nowhere, or a host on which no room
// could be made. It's bounded at three levels:
// - An attempt, such as clearing one host at one depth, ends when it runs out of patience.
// - A trial is one or more attempts whose moves are kept or taken back together. If they're taken
//   back, its dead ends were wasted. A task that has wasted its allowance is tired: it makes no
//   more room, but still sends machines where there's room already.
// - A call only searches again if the fleet is small, and relief hasn't been too costly.

import ./fleet { Fleet }

// How many hosts are considered for making room for one machine.
pub const breadth = 12

// How many dead ends one attempt may meet.
const patience = 200

// Choosing among this many machines is about as much work as a dead end, and counts as one.
const offers_per_dead_end = 100

// How many dead ends the tasks of a stage may waste together in a call.
const stage_allowance = 250_000

// A task may waste this many even if the others have used up its stage's allowance.
const task_reserve = 25_000

// Making room reads all of a destination's machines, so trying it for each of a crowd that's stuck
// would be quadratic. A drain gives a step up for a host once it has failed this many times there.
pub const max_drain_failures = 100

// The retries together read about this many hours of machines and hosts.
const retry_hours = 1_000_000
const max_retries = 32

// With shorter profiles than this, a retry's work goes by the number of machines and hosts alone.
const min_charged_hours = 24

// There are no more retries once the relief stage has met this many dead ends, wasted or not.
const max_relief_dead_ends = 250_000

// The parts of one search, in order.
pub type Stage = relief | draining | consolidation

// What room is made for. The quick tasks only serve to put the work that takes few moves first.
pub table Task   | stage: Stage {
  quick_clearing | :relief
  any_clearing   | :relief
  easing         | :relief
  quick_drain    | :draining
  whole_drain    | :draining
  partial_drain  | :draining
  deep_drain     | :draining
  emptying       | :consolidation
  filling        | :consolidation
}

// The dead ends that a task has wasted. A stage runs the tasks of those before it again, which
// mustn't leave them less for a retry, so that part is forgotten when the next search begins.
type Waste { in_own_stage: Int = 0, in_later_stages: Int = 0 }

// What one call has spent, over all of its searches and all of the boards that they tried.
pub type Effort { stage: Stage = :relief, waste_by_task: List<Waste>, relief_dead_ends: Int = 0 }

pub fn Effort.new() -> Effort {
  Effort { waste_by_task: List.filled(Task.all.size, Waste {}) }
}

pub fn Effort.begin_stage(edit self, stage: Stage) {
  @stage = stage
  if stage is :relief {
    for edit waste in @waste_by_task { waste.in_later_stages = 0 }
  }
}

// Runs some work, which returns whether it kept any move, and charges for its dead ends.
pub inline fn Effort.run_trial(edit self, task: Task, work: fn(edit Trial) -> Bool) -> Bool {
  var trial = Trial { task, allowance: @allowance_left(task) }
  is_kept = work(edit trial)
  @charge(trial, is_kept)
  is_kept
}

// Work that's kept isn't waste, so a search that keeps gaining never tires.
fn Effort.charge(edit self, trial: Trial, is_kept: Bool) {
  if @stage is :relief { @relief_dead_ends += trial.dead_ends }
  if is_kept or not trial.wants_room { return }

  edit waste = @waste_by_task[Int(trial.task)]
  if trial.task.stage == @stage {
    waste.in_own_stage += trial.dead_ends
  } else {
    waste.in_later_stages += trial.dead_ends
  }
}

fn Effort.wasted_by(self, task: Task) -> Int {
  waste = @waste_by_task[Int(task)]
  waste.in_own_stage + waste.in_later_stages
}

// How many more dead ends the task may waste.
fn Effort.allowance_left(self, task: Task) -> Int {
  by_stage = Task.all.sum(each => if each.stage == task.stage { @wasted_by(each) } else { 0 })
  max(stage_allowance - by_stage, task_reserve - @wasted_by(task))
}

pub fn Effort.is_tired(self, task: Task) -> Bool { @allowance_left(task) <= 0 }

// The most times that a fleet may be searched again.
pub fn retries_for(fleet: Fleet) -> Int {
  size = (fleet.machines.size + fleet.hosts.size) * max(fleet.hours(), min_charged_hours)
  min(retry_hours / size, max_retries)
}

// Only relief decides this, so that asking for more never costs it a retry.
pub fn Effort.allows_retry(self) -> Bool { @relief_dead_ends < max_relief_dead_ends }

// Counts the dead ends of one piece of work. Only `Effort.run_trial` makes one.
pub type Trial {
  // The task that pays if no move is kept.
  task: Task,
  // What the task had left to waste as the trial began.
  allowance: Int,
  // An attempt has asked to make room. A trial that only looks for free room wastes nothing.
  wants_room: Bool = false,
  pub readonly dead_ends: Int = 0,
  // How many of those came before the current attempt.
  earlier_dead_ends: Int = 0,
  // How many of the current attempt's don't count against its patience.
  excused_dead_ends: Int = 0,
}

// How far an attempt may go.
pub data Reach {
  // The most moves that the board may have afterward.
  limit: Int,
  // How many times over a machine may displace others. With 0 it only goes where there's room.
  depth: Int,
}

// Returns none if the attempt would make room, and the task is tired.
pub fn Trial.begin_attempt(edit self, limit: Int, depth: Int) -> Reach? {
  if depth > 0 {
    @wants_room = true
    if @allowance <= 0 { return none }
  }

  @restart_attempt()
  Reach { limit, depth }
}

pub fn Trial.restart_attempt(edit self) {
  @earlier_dead_ends = @dead_ends
  @excused_dead_ends = 0
}

pub fn Trial.note_dead_end(edit self) { @dead_ends += 1 }

// Some machines were chosen from this many, and then couldn't all leave.
pub fn Trial.note_failed_choice(edit self, offers: Size) {
  @dead_ends += offers / offers_per_dead_end
}

// The dead ends that find a jam don't count against patience, or enough jammed hosts would keep
// every attempt from reaching the others.
pub fn Trial.excuse_since(edit self, dead_ends_before: Int) {
  @excused_dead_ends += @dead_ends - dead_ends_before
}

pub fn Trial.is_out_of_patience(self) -> Bool {
  @dead_ends - @earlier_dead_ends - @excused_dead_ends >= patience
}

// An attempt that keeps finding jams never loses patience. This stops it from trying more hosts
// once its failure would tire the task.
pub fn Trial.is_out_of_allowance(self) -> Bool { @dead_ends - @earlier_dead_ends >= @allowance }

// Has another task pay, if that's the one for whose sake the moves are taken back.
pub fn Trial.charge_to(edit self, task: Task) { @task = task }
