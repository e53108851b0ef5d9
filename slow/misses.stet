// Measures how often the floor manager calls a plan late that a slower search can air, for
// README.md. It takes a few minutes: `stet build slow/misses.stet && tmp/misses`.
import random
import /site/src/rules/chores { chores_for, due_at_reveals }
import /site/src/rules/course { Course, Pace }
import /site/src/rules/dishes { Dish }
import /site/src/rules/episode { is_in_time }
import /site/src/rules/rundown { doubles_for, script }
import /site/src/rules/scheduler { schedule }
import /site/src/rules/search { search }
import /site/src/rules/timetable { Kitchen }

const plans = 100_000
const slower_tries = 2_000_000

fn main() {
  var rng = random.new(1), ready = 0, in_grace = 0, missed = 0, impossible = 0, undecided = 0
  for _ in 0..plans {
    // Two to five dishes, with anything from their default cuts and paces to a toss of a coin for
    // each step.
    chance = [0.0, 0.125, 0.25, 0.5][rng.below(4)]
    var menu = rng.sample(Dish.all, 2 + rng.below(4)).map(Course.without_long_waits)
    for edit course in menu {
      for step in course.dish.steps() {
        if rng.chance(chance) { course.toggle(step) }
        if rng.chance(chance) { course.paces[step] = Pace.all[rng.below(3)] }
      }
    }

    scenes = script(menu)
    kitchen = Kitchen { ovens: 1 + rng.below(4), assistants: 1 + rng.below(4) }
    timetable = schedule(scenes, kitchen)
    if is_in_time(scenes, timetable) {
      if timetable.overtime() <= 0 { ready += 1 } else { in_grace += 1 }
      continue
    }

    chores = chores_for(doubles_for(scenes))
    match search(chores, due_at_reveals(chores, scenes), kitchen, slower_tries) {
      :ready(_) => missed += 1
      :impossible => impossible += 1
      :undecided => undecided += 1
    }
  }

  Console.print("Of {plans} plans, {ready} were ready by air time, and {in_grace} used the grace.")
  Console.print(
    "Of the rest, {missed} could have aired, {impossible} couldn't, and {undecided} are undecided."
  )
}
