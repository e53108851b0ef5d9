import ./course { Course }
import ./rundown { script }

const rubbing = Scene.cook(:pie, :rub_pastry, :steady)

test "a step is dull the second time, and so is a reveal straight after another" {
  expect appeals([rubbing, rubbing], []) == [151, 45]
  expect appeals([:reveal(:pie, :roll_pastry), :reveal(:pie, :cool_filling)], []) == [181, 45]
}

test "rushing, lingering and last week's dish all cost appeal" {
  expect appeals([:cook(:pie, :rub_pastry, :rushed)], []) == [136]
  expect appeals([:cook(:pie, :rub_pastry, :lingering)], []) == [131]
  expect appeals([rubbing], [:pie]) == [114] and appeals([rubbing], [:tarts]) == [151]
}

test "pastry that was shown for the pie counts toward the tarts" {
  tarts = Course { dish: :tarts, skipped: Step.roll_pastry.from_scratch() }
  expect percent_seen(:tarts, script([tarts])) == 40
  expect percent_seen(:tarts, script([Course { dish: :pie }, tarts])) == 100
  expect appeals(script([tarts]), []).last() == 112
  expect appeals(script([Course { dish: :pie }, tarts]), []).last() == 225
}
