// Plans drawn at random, for the tests and for slow/misses.stet. The page doesn't use them, but
// only tests can import a .tests file.
import random
import ./course { Course, Pace }
import ./dishes { Dish }
import ./timetable { Kitchen }

// A menu takes one of the `chances`, which is how likely each step is to have its default cut
// reversed, and to have its pace drawn.
pub fn drawn_menu(
  edit rng: random.Rng,
  fewest_dishes: Size = 2,
  most_dishes: Size = 5,
  chances: [F64] = [0.0, 0.125, 0.25, 0.5],
) -> List<Course> {
  chance = chances[rng.below(chances.size)]
  dishes = rng.sample(Dish.all, fewest_dishes + rng.below(most_dishes - fewest_dishes + 1))
  var menu = dishes.map(Course.without_long_waits)
  for edit course in menu {
    for step in course.dish.steps() {
      if rng.chance(chance) { course.toggle(step) }
      if rng.chance(chance) { course.paces[step] = Pace.all[rng.below(3)] }
    }
  }

  menu
}

// Any kitchen that has an assistant.
pub fn drawn_kitchen(edit rng: random.Rng) -> Kitchen {
  Kitchen { ovens: 1 + rng.below(4), assistants: 1 + rng.below(4) }
}
