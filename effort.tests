fn Trial.meet(edit self, dead_ends: Size) { @note_failed_choice(dead_ends * offers_per_dead_end) }

// Runs a trial of one attempt, which meets this many dead ends.
fn Effort.spend(edit self, task: Task, dead_ends: Size, depth: Int = 1, is_kept: Bool = false) {
  _ = @run_trial(task, trial => {
    expect trial.begin_attempt(9, depth) is not none
    trial.meet(dead_ends)
    is_kept
  })
}

test "a task tires only itself, and costs other stages nothing" {
  (spender, other) = (each(Task.all), each(Task.all))
  var effort = Effort.new()
  effort.begin_stage(spender.stage)
  effort.spend(spender, stage_allowance)
  expect effort.is_tired(other) == (other == spender)
  expect (effort.allowance_left(other) == stage_allowance) == (other.stage != spender.stage)
}

test "a retry only gets back what a task wasted outside its own stage" {
  (task, stage) = (each(Task.all), each(Stage.all))
  var effort = Effort.new()
  effort.begin_stage(stage)
  effort.spend(task, stage_allowance)
  effort.begin_stage(:consolidation)
  expect effort.is_tired(task)

  effort.begin_stage(:relief)
  expect effort.is_tired(task) == (stage == task.stage)
}

test "a trial is only waste if it tries to make room, and keeps no move" {
  (depth, is_kept) = (each(0, 1), each(false, true))
  var effort = Effort.new()
  effort.spend(:easing, stage_allowance, depth, is_kept)
  expect effort.is_tired(:easing) == (depth == 1 and not is_kept)
}

test "a tired task makes no room, but still uses the room that's free" {
  var effort = Effort.new()
  effort.spend(:easing, stage_allowance)
  depth = each(0..=2)
  expect effort.run_trial(:easing, trial => trial.begin_attempt(9, depth) is none) == (depth > 0)
}

test "only the relief stage's dead ends stop the retries, even if its work is kept" {
  stage = each(Stage.all)
  var effort = Effort.new()
  effort.begin_stage(stage)
  effort.spend(:easing, max_relief_dead_ends, is_kept: each(false, true))
  expect effort.allows_retry() == (stage is not :relief)
}

test "finding jams uses up an attempt's allowance but not its patience, or the next attempt's" {
  var trial = Trial { task: :easing, allowance: patience }
  trial.meet(patience)
  trial.excuse_since(patience - 1)
  expect trial.is_out_of_allowance() and not trial.is_out_of_patience()
  trial.note_dead_end()
  expect trial.is_out_of_patience()

  _ = trial.begin_attempt(9, 1)
  expect not trial.is_out_of_allowance() and not trial.is_out_of_patience()
}
