fn revealed_steps(course: Course) -> List<Step> {
  course.scenes().filter_map(scene => scene.revealed()).map(dish_copy => dish_copy.step)
}

test "a dish that's cooked live needs no copies" {
  course = Course { dish: :pie }
  expect revealed_steps(course).is_empty()
  expect course.scenes().sum(scene => scene.seconds()) == 21_600
}

test "each skip needs its own copy, and skipped steps in a row are one skip" {
  expect revealed_steps(Course.without_long_waits(:pie))
    == [:chill_pastry, :cool_filling, :bake_pie]
}

test "skipping the step where two branches meet folds a branch's copy into the later one" {
  var course = Course.without_long_waits(:pie)
  course.toggle(:crimp_pie)
  expect revealed_steps(course) == [:chill_pastry, :bake_pie]
  course.toggle(:crimp_pie)
  expect revealed_steps(course).size == 3
}

test "pace changes the length of work, but not of a wait" {
  expect Scene.cook(:pie, :rub_pastry, :rushed).seconds() == 60
  expect Scene.cook(:pie, :rub_pastry, :lingering).seconds() == 120
  expect Scene.cook(:pie, :chill_pastry, :rushed).seconds() == 5400
}

test "however a dish is cut, the host has what each step needs by then" {
  dish = each(Dish.all)
  cuts = each(0..1 << dish.steps().size)
  var course = Course { dish }
  for at, step in dish.steps() {
    if (cuts >> at) & 1 == 1 { course.toggle(step) }
  }

  var on_counter = List<Step>()
  for scene in course.scenes() {
    match scene {
      :cook(_, step, _) => {
        expect step.needs.all(input => on_counter.has(input))
        on_counter.push(step)
      }
      :reveal(_, step) => on_counter.push(step)
      else => expect scene == :serve(dish) and on_counter.has(dish.last)
    }
  }
}
