import ./dishes { Dish }
import ./floor_manager/every_timetable { could_air }
import ./samples { menu_of, small_kitchen }

fn produce(menu: [Course], slot: Slot = :lunchtime, assistants: Int = 1) -> Episode {
  Episode.produce(menu, slot, Kitchen { ovens: 1, assistants }, Map(), 1)
}

test "an episode needs a dish, and has to fit" {
  expect produce([]) fails Refusal.nothing_to_cook
  expect produce([Course { dish: :pie }]) fails Refusal.overruns
}

test "copies need an assistant, but a dish that's cooked live doesn't" {
  expect produce(menu_of([:pie]), assistants: 0) fails Refusal.too_late
  expect produce([Course { dish: :omelette }], assistants: 0).timetable.jobs.is_empty()
}

test "any one dish can be made in its own slot, with enough help" {
  dish = each(Dish.all)
  kitchen = Kitchen { ovens: 2, assistants: 2 }
  episode = Episode.produce(menu_of([dish]), dish.slot, kitchen, Map(), 1)
  expect episode.rundown.scenes.has(:serve(dish))
}

test "a saved episode reads back, unless it's been edited to reveal something that wasn't made" {
  saved = json.encode(produce(menu_of([:tarts])))
  expect json.try_decode<Episode>(saved) is not none
  forged = saved.replace(`"reveal":["tarts","chill_pastry"]`, `"reveal":["tarts","roll_pastry"]`)
  expect forged != saved and json.try_decode<Episode>(forged) is none
}

test "a copy that's within the grace can't be revealed while it's still in the oven" {
  // The quickest timetable finishes the soufflé at 10:00, and it's revealed at 17:35 or at 8:05.
  expect produce(menu_of([:lemon_pie, :souffle]), slot: :prime_time).timetable.overtime() == 600
  expect produce(menu_of([:souffle, :lemon_pie]), slot: :prime_time).timetable.overtime_for(0)
    <= 485

  // Either the tarts or the lemon pie is finished at 15:00, and both would be wanted sooner.
  var menu = menu_of([:tarts, :lemon_pie])
  menu[0].toggle(:spoon_jam)
  expect not could_air(script(menu), small_kitchen)
    and produce(menu, slot: :prime_time) fails Refusal.too_late
}

test "tarts that are finished at 15:00 can be revealed then, but no sooner" {
  var menu = menu_of([:lemon_pie, :tarts])
  expect produce(menu, slot: :prime_time).timetable.overtime() == 900

  // The reveal would now begin five seconds before they're finished, and end five seconds after.
  menu[0].paces[:rub_pastry] = :rushed
  menu[0].paces[:pile_meringue] = :lingering
  expect Draft(menu, :prime_time, small_kitchen, Map(), 1).spare_seconds() == 1500 - 970
  expect produce(menu, slot: :prime_time) fails Refusal.too_late
}

test "a saved episode can use the grace, unless it's been edited to reveal a copy too soon" {
  second = each(Dish.tarts, Dish.souffle)
  episode = produce(menu_of([:lemon_pie, second]), slot: :prime_time)
  saved = json.encode(episode)
  expect json.decode<Episode>(saved) == episode

  // This brings every reveal 20 seconds forward, which only the soufflé can afford.
  forged = saved.replace(`["titles",`, "[").replace(`"credits"]`, `"credits","titles"]`)
  expect forged != saved and (json.try_decode<Episode>(forged) is none) == (second == :tarts)
}
