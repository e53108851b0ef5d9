// Measures how often the floor manager calls a plan late that a slower search has ready, for
// README.md. It takes a few minutes: `stet build slow/misses.stet && tmp/misses`.
import random
import /site/src/rules/chores { chores_for }
import /site/src/rules/course { Course }
import /site/src/rules/dishes { Dish }
import /site/src/rules/rundown { doubles_for, script }
import /site/src/rules/scheduler { schedule }
import /site/src/rules/search { search }
import /site/src/rules/timetable { Kitchen, prep_seconds }

const plans = 100_000
const slower_tries = 2_000_000

fn main() {
  var rng = random.new(1), ready = 0, missed = 0, impossible = 0, undecided = 0
  for _ in 0..plans {
    // Two to five dishes, with anything from their default cuts to a toss of a coin for each step.
    chance = [0.0, 0.125, 0.25, 0.5][rng.below(4)]
    var menu = rng.sample(Dish.all, 2 + rng.below(4)).map(Course.without_long_waits)
    for edit course in menu {
      for step in course.dish.steps() {
        if rng.chance(chance) { course.toggle(step) }
      }
    }

    doubles = doubles_for(script(menu))
    kitchen = Kitchen { ovens: 1 + rng.below(4), assistants: 1 + rng.below(4) }
    if schedule(script(menu), kitchen).finish() <= prep_seconds {
      ready += 1
      continue
    }

    match search(chores_for(doubles), kitchen, slower_tries) {
      :ready(_) => missed += 1
      :impossible => impossible += 1
      :undecided => undecided += 1
    }
  }

  Console.print("Of {plans} plans, {ready} were ready.")
  Console.print(
    "Of the rest, {missed} could have been, {impossible} couldn't, and {undecided} are undecided."
  )
}
