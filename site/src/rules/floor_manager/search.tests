import random
import ../course { DishCopy }
import ../random_plans { drawn_kitchen, drawn_menu }
import ../rundown { copies_for, script }
import ../steps { Step }
import ../timetable { Ovens, prep_seconds }
import ./chores { chores_for, due_at_air_time }
import ./every_timetable { can_be_ready }
import ./first_scheduler { first_schedule }
import ./work { max_tries }

test "the search agrees with the model on any three copies" (steps: [Step; 3], ovens: Ovens) {
  set_time_limit(120s)
  kitchen = Kitchen { ovens, assistants: each(1, 2) }
  copies = steps.map(step => DishCopy { dish: :pie, step })
  chores = chores_for(copies)
  finding = search(chores, due_at_air_time(chores), kitchen, 1_000_000)
  expect finding is not :undecided
  expect (finding is :found(_)) == can_be_ready(steps, kitchen)
}

test "the search and its first look never rule out a timetable that exists" (seed: u32) {
  set_time_limit(120s)
  var rng = random.new(seed)
  copies = copies_for(script(drawn_menu(edit rng)))
  kitchen = drawn_kitchen(edit rng)
  finish = first_schedule(copies, kitchen).finish()
  chores = chores_for(copies)
  expect might_finish(chores, kitchen, finish)
  expect finish > prep_seconds
    or search(chores, due_at_air_time(chores), kitchen, max_tries) is not :impossible
}
