import ./dishes { Dish }

fn produce(menu: [Course], ovens: Ovens = 1, assistants: Int = 1) -> Episode {
  Episode.produce(menu, :lunchtime, Kitchen { ovens, assistants }, Map(), 1)
}

test "an episode needs a dish, and has to fit" {
  expect produce([]) fails Refusal.nothing_to_cook
  expect produce([Course { dish: :pie }]) fails Refusal.overruns
}

test "copies need an assistant, but a dish that's cooked live doesn't" {
  expect produce([Course.without_long_waits(:pie)], assistants: 0) fails Refusal.too_late
  expect produce([Course { dish: :omelette }], assistants: 0).timetable.jobs.is_empty()
}

test "any one dish can be made in its own slot, with enough help" {
  dish = each(Dish.all)
  kitchen = Kitchen { ovens: 2, assistants: 2 }
  episode = Episode.produce([Course.without_long_waits(dish)], dish.slot, kitchen, Map(), 1)
  expect episode.rundown.scenes.has(:serve(dish))
}

test "a saved episode reads back, unless it's been edited to reveal something that wasn't made" {
  saved = json.encode(produce([Course.without_long_waits(:tarts)]))
  expect json.try_decode<Episode>(saved) is not none
  forged = saved.replace(`"reveal":["tarts","chill_pastry"]`, `"reveal":["tarts","roll_pastry"]`)
  expect forged != saved and json.try_decode<Episode>(forged) is none
}
