test "a task tires only itself, and costs other stages nothing" {
  (spender, other) = (each(Task.all), each(Task.all))
  var stamina = Stamina.new()
  stamina.waste(spender, stage_allowance)
  expect stamina.is_tired(other) == (other == spender)
  expect (stamina.left(other) == stage_allowance) == (other.stage != spender.stage)

  stamina.restore(other.stage, Stamina.new())
  expect stamina.is_tired(spender) == (other.stage != spender.stage)
}
