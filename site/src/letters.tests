import ./rules/course { Course }
import ./rules/rundown { script }

fn words(menu: [Course], stale: [Dish] = []) -> List<Text> {
  postbag(script(menu), stale).map(letter => letter.words)
}

test "only the two most serious complaints get through" {
  expect words([Course { dish: :omelette }], stale: [:omelette]) == [
    "We all cheered at “Fold it over”. Even the dog.",
    "I timed 1:00 in which nothing happened at all.",
    "Cheese omelette again? We had that last week.",
  ]
}

test "a dish that's only revealed leaves viewers puzzled" {
  expect words([Course { dish: :pie, skipped: Dish.pie.steps() }])
    == ["Your hair looked nice, dear.", "Steak and ale pie, very nice. But how is it made?"]
}

test "viewers notice a pastry that's made twice" {
  rolling = [Scene.cook(:pie, :roll_pastry, :steady), Scene.cook(:tarts, :roll_pastry, :rushed)]
  expect postbag(rolling, [])[1].words == "We saw “Roll it out” twice. Once was plenty."
}
