fn changed(changes: [Change], slot: Slot = :lunchtime) -> Plan {
  var plan = Plan {}
  for dish in [Dish.pie, Dish.tarts, Dish.omelette] { plan.apply(:add(dish), slot) }
  for change in changes { plan.apply(change, slot) }
  plan
}

fn dishes(plan: Plan) -> List<Dish> { plan.menu.map(course => course.dish) }

test "a cut or a pace is for one dish, even if another shares the step" {
  plan = changed([:toggle(:tarts, :rub_pastry), :set_pace(:tarts, :roll_pastry, :rushed)])
  expect plan.menu.map(course => course.shows(:rub_pastry)) == [true, false, true]
  expect plan.menu.map(course => course.pace(:roll_pastry)) == [:steady, :rushed, :steady]
}

test "a dish takes its cuts and paces along when it's moved, and the others keep their order" {
  cuts: List<Change> = [:toggle(:pie, :trim_beef), :set_pace(:pie, :pour_ale, :lingering)]
  [pie, tarts, omelette] = changed(cuts).menu else panic("there are three dishes")
  expect changed(cuts + [:move(:pie, 1)]).menu == [tarts, pie, omelette]
  expect changed(cuts + [:move(:pie, 99)]).menu == [tarts, omelette, pie]
  expect changed(cuts + [:move(:omelette, 0)]).menu == [omelette, pie, tarts]
  expect changed(cuts + [:remove(:tarts)]).menu == [pie, omelette]
}

test "a change to a dish that isn't on the menu does nothing" {
  changes: List<Change> = [
    :toggle(:pancakes, :sift_flour),
    :set_pace(:pancakes, :sift_flour, :rushed),
    :move(:pancakes, 1),
    :remove(:pancakes),
  ]
  expect changed([each(changes)]) == changed([])
}

test "a better slot takes more dishes, but not those of the slot above" {
  more: List<Change> = [:add(:tower), :add(:trifle), :add(:pizza)]
  expect dishes(changed(more, slot: :teatime))[3..].is_empty()
  expect dishes(changed(more, slot: :evening))[3..] == [:trifle]
  expect dishes(changed(more, slot: :prime_time))[3..] == [:tower, :trifle]
}
