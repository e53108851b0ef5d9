import random
import ../course { Course, DishCopy, Pace }
import ../dishes { Dish }
import ../episode { Draft }
import ../random_plans { drawn_kitchen, drawn_menu }
import ../readiness { is_in_time }
import ../rundown { script }
import ../samples { menu_of, small_kitchen }
import ../steps { Step }
import ../timetable { Assistants, Batch, Ovens, prep_seconds }
import ./chores { chores_for }
import ./every_timetable { can_be_ready, could_air }
import ./first_scheduler { first_schedule }

fn planned(steps: [Step], kitchen: Kitchen) -> Timetable {
  schedule(steps.map(step => Scene.reveal(:pie, step)), kitchen)
}

// The timetable that a plan has if it's ready by air time, or refused.
fn quickest(copies: [DishCopy], kitchen: Kitchen) -> Timetable {
  quickest_for_air_time(Work(copies), kitchen)
}

fn minutes(steps: [Step], kitchen: Kitchen) -> Int { planned(steps, kitchen).finish() / 60 }

test "chilled pastry takes 15 minutes to weigh, 30 to rub and 90 to chill" {
  expect minutes([:chill_pastry], small_kitchen) == 135
}

test "a second pastry in the batch adds a quarter to the work, and chills beside the first" {
  expect planned([:chill_pastry, :chill_pastry], small_kitchen).finish() == 2700 * 5 / 4 + 5400
}

test "two braises queue for one oven, and go side by side in two" {
  work = 75 * 5 / 4
  expect minutes([:braise_beef, :braise_beef], small_kitchen) == work + 2 * (45 + 90)
  expect minutes([:braise_beef, :braise_beef], Kitchen { ovens: 2, assistants: 1 })
    == work + 45 + 90
}

test "a copy that's still in the oven at air time isn't prepared, though the others are" {
  booked = planned([:braise_beef, :braise_beef, :braise_beef], small_kitchen)
  expect [0, 1, 2].map(number => booked.has_ready(number, :braise_beef)) == [true, true, false]
}

test "a copy is prepared only as far as it was taken, and only if someone was there to make it" {
  expect not planned([:chill_pastry], small_kitchen).has_ready(0, :roll_pastry)
  expect not planned([:chill_pastry], small_kitchen).has_ready(1, :chill_pastry)
  expect not planned([:chill_pastry], Kitchen { ovens: 1, assistants: 0 })
    .has_ready(0, :chill_pastry)
}

test "pastry that's chilled before it's mixed isn't prepared" {
  var booked = Timetable(small_kitchen)
  for step in [Step.chill_pastry, Step.weigh_flour, Step.rub_pastry] {
    booked.book(Batch { step, copies: [0] }, 0)
  }

  expect booked.has_ready(0, :rub_pastry) and not booked.has_ready(0, :chill_pastry)
}

test "copies fail their check only by being late" (steps: [Step; 6], kitchen: Kitchen) {
  if kitchen.assistants == 0 { return }
  booked = planned(steps, kitchen)
  are_all_ready = List.filled_by(6, number => booked.has_ready(number, steps[number])).all(it => it)
  expect are_all_ready == (booked.finish() <= prep_seconds)
}

test "more help is never slower" (steps: [Step; 5], ovens: Ovens, assistants: Assistants) {
  if assistants < 2 { return }
  copies = steps.map(step => DishCopy { dish: :pie, step })
  finish = quickest(copies, Kitchen { ovens, assistants }).finish()
  expect finish <= quickest(copies, Kitchen { ovens, assistants: assistants - 1 }).finish()
  expect finish <= quickest(copies, Kitchen { ovens: max(ovens - 1, 1), assistants }).finish()
}

test "each copy has each of its steps done once" (steps: [Step; 6], kitchen: Kitchen) {
  if kitchen.assistants == 0 { return }
  booked = planned(steps, kitchen)
  for number, last in steps {
    done = booked.jobs.filter(job => job.batch.copies.has(number)).map(job => Int(job.batch.step))
    expect done.sorted() == last.from_scratch().map(step => Int(step)).sorted()
  }
}

fn copies_in(menu: [Course]) -> List<DishCopy> { copies_for(script(menu)) }

// When each copy is finished, whatever its number.
fn finishing_times(menu: [Course], kitchen: Kitchen) -> Map<DishCopy, List<Int>> {
  copies = copies_in(menu)
  booked = quickest(copies, kitchen)
  var times = Map<DishCopy, List<Int>>()
  for number, dish_copy in copies {
    times[dish_copy] =
      booked.jobs.filter(job => job.does(dish_copy.step, number)).map(job => job.end())
  }

  times
}

test "each copy is finished at the same time, whatever the order of the dishes" (seed: u32) {
  set_time_limit(120s)
  var rng = random.new(seed), menu = drawn_menu(edit rng)
  kitchen = drawn_kitchen(edit rng)
  times = finishing_times(menu, kitchen)
  rng.shuffle(edit menu)
  expect finishing_times(menu, kitchen) == times
}

test "no plan is slower than the first release had it, in any order" (seed: u32) {
  set_time_limit(120s)
  var rng = random.new(seed), menu = drawn_menu(edit rng)
  kitchen = drawn_kitchen(edit rng)
  finish = quickest(copies_in(menu), kitchen).finish()
  for _ in 0..3 {
    rng.shuffle(edit menu)
    expect finish <= first_schedule(copies_in(menu), kitchen).finish()
  }
}

// Whether the scheduler's timetable passes the check that's made before a broadcast.
fn is_ready(copies: [DishCopy], kitchen: Kitchen) -> Bool {
  booked = quickest(copies, kitchen)
  List.filled_by(copies.size, number => booked.has_ready(number, copies[number].step)).all(it => it)
}

test "one or two dishes with their default cuts are ready by air time if any timetable would be" {
  set_time_limit(5m)
  first = each(Dish.all)
  for second in Dish.all[Int(first)..] {
    dishes: List<Dish> = if first == second { [first] } else { [first, second] }
    copies = copies_in(menu_of(dishes))
    for ovens in 1..=4 {
      for assistants in 1..=4 {
        kitchen = Kitchen { ovens, assistants }
        expect is_ready(copies, kitchen) == can_be_ready(copies.map(it => it.step), kitchen)
      }
    }
  }
}

test "one or two dishes with their default cuts are refused only if no timetable would do" {
  set_time_limit(5m)
  first = each(Dish.all)
  for second in Dish.all {
    menu = if first == second { menu_of([first]) } else { menu_of([first, second]) }
    for ovens in 1..=4 {
      for assistants in 0..=4 {
        kitchen = Kitchen { ovens, assistants }
        draft = Draft(menu, :prime_time, kitchen, Map(), 1)
        expect (draft.readiness != :late) == could_air(draft.scenes, kitchen)
      }
    }
  }
}

test "on close calls with any cuts and paces, two dishes air just if the model can air them" {
  set_time_limit(5m)
  var rng = random.new(each(0..4)), rescued = 0, refused = 0
  while rescued < 5 or refused < 5 {
    var menu = drawn_menu(edit rng, most_dishes: 2)
    for edit course in menu {
      for step in course.dish.steps() { course.paces[step] = Pace.all[rng.below(3)] }
    }

    (scenes, kitchen) = (script(menu), Kitchen { ovens: 1, assistants: 1 + rng.below(2) })
    chores = chores_for(copies_for(scenes))
    if chores.size > 24 or not might_finish(chores, kitchen, prep_seconds + 900) { continue }
    if is_in_time(scenes, quickest(copies_for(scenes), kitchen)) { continue }
    airs = is_in_time(scenes, schedule(scenes, kitchen))
    expect airs == could_air(scenes, kitchen)
    if airs { rescued += 1 } else { refused += 1 }
  }
}

test "a whole menu is never slower with more help, and ready if it ends in time" (seed: u32) {
  set_time_limit(120s)
  var rng = random.new(seed)
  copies = copies_in(drawn_menu(edit rng))
  kitchen = drawn_kitchen(edit rng)
  finish = quickest(copies, kitchen).finish()
  expect is_ready(copies, kitchen) == (finish <= prep_seconds)
  expect quickest(copies, Kitchen { ..kitchen, ovens: min(kitchen.ovens + 1, 4) }).finish()
    <= finish
  expect quickest(copies, Kitchen { ..kitchen, assistants: min(kitchen.assistants + 1, 4) })
      .finish()
    <= finish
}
