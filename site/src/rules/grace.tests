// Which plans may air while backstage is still cooking.
import json
import random
import ./course { Course }
import ./dishes { Dish }
import ./episode { Draft, Episode, Refusal }
import ./floor_manager/every_timetable { could_air }
import ./rundown { script }
import ./samples { menu_of, small_kitchen }
import ./timetable { Kitchen }

fn produce(menu: [Course], kitchen: Kitchen) -> Episode {
  Episode.produce(menu, :prime_time, kitchen, Map(), 1)
}

test "a copy that's within the grace can't be revealed while it's still in the oven" {
  // The quickest timetable finishes the soufflé at 10:00, and it's revealed at 17:35 or at 8:05.
  expect produce(menu_of([:lemon_pie, :souffle]), small_kitchen).timetable.overtime() == 600
  expect produce(menu_of([:souffle, :lemon_pie]), small_kitchen).timetable.overtime_for(0) <= 485

  // Either the tarts or the lemon pie is finished at 15:00, and both would be wanted sooner.
  var menu = menu_of([:tarts, :lemon_pie])
  menu[0].toggle(:spoon_jam)
  expect not could_air(script(menu), small_kitchen)
    and produce(menu, small_kitchen) fails Refusal.too_late
}

test "tarts that are finished at 15:00 can be revealed then, but no sooner" {
  var menu = menu_of([:lemon_pie, :tarts])
  expect produce(menu, small_kitchen).timetable.overtime() == 900

  // The reveal would now begin five seconds before they're finished, and end five seconds after.
  menu[0].paces[:rub_pastry] = :rushed
  menu[0].paces[:pile_meringue] = :lingering
  expect Draft(menu, :prime_time, small_kitchen, Map(), 1).spare_seconds() == 1500 - 970
  expect produce(menu, small_kitchen) fails Refusal.too_late
}

test "a saved episode can use the grace, unless it's been edited to reveal a copy too soon" {
  second = each(Dish.tarts, Dish.souffle)
  episode = produce(menu_of([:lemon_pie, second]), small_kitchen)
  saved = json.encode(episode)
  expect json.decode<Episode>(saved) == episode

  // This brings every reveal 20 seconds forward, which only the soufflé can afford.
  forged = saved.replace(`["titles",`, "[").replace(`"credits"]`, `"credits","titles"]`)
  expect forged != saved and (json.try_decode<Episode>(forged) is none) == (second == :tarts)
}

// A model, from README.md's words. It plays the program against the kitchen's clock.
fn can_air(draft: Draft) -> Bool {
  air_time = 8 * 60 * 60
  var now = air_time, revealed = 0
  for scene in draft.scenes {
    if scene is :reveal(_, _) {
      work = draft.timetable.jobs.filter(job => job.batch.copies.has(revealed))
      if work.any(job => job.end() > now or job.end() > air_time + 15 * 60) { return false }
      revealed += 1
    }

    now += scene.seconds()
  }

  true
}

fn airs(menu: [Course], kitchen: Kitchen) -> Bool {
  _ = produce(menu, kitchen) catch _ { return false }
  true
}

// A plan that fits the slot, and whose last copy is finished within 20 minutes of air time.
fn close_call(edit rng: random.Rng) -> (List<Course>, Kitchen) {
  loop {
    var menu = menu_of(rng.sample(Dish.all, 2 + rng.below(2)))
    for edit course in menu {
      for step in course.dish.steps() {
        if course.shows(step) and rng.chance(0.125) { course.toggle(step) }
      }
    }

    kitchen = Kitchen { ovens: 1 + rng.below(2), assistants: 1 + rng.below(2) }
    draft = Draft(menu, :prime_time, kitchen, Map(), 1)
    if draft.spare_seconds() >= 0 and draft.timetable.overtime().abs() <= 1200 {
      return (menu, kitchen)
    }
  }
}

test "close calls air just when the model says so, and the planner agrees" {
  set_time_limit(120s)
  var rng = random.new(1), outcomes = Set<(Bool, Bool, Bool)>()
  for _ in 0..100 {
    (menu, kitchen) = close_call(edit rng)
    draft = Draft(menu, :prime_time, kitchen, Map(), 1)
    expect airs(menu, kitchen) == can_air(draft)
    expect (draft.readiness != :late) == can_air(draft)
    overtime = draft.timetable.overtime()
    expect (draft.readiness == :cutting_it_fine) == (can_air(draft) and overtime > 0)
    outcomes.add((overtime > 0, overtime > 900, can_air(draft)))
  }

  // Some were ready, some used the grace, some missed a reveal, and some were too late.
  expect outcomes.size == 4
}

test "one or two dishes with their default cuts are refused only if no timetable would do" {
  set_time_limit(5m)
  first = each(Dish.all)
  for second in Dish.all {
    menu = if first == second { menu_of([first]) } else { menu_of([first, second]) }
    for ovens in 1..=4 {
      for assistants in 0..=4 {
        kitchen = Kitchen { ovens, assistants }
        draft = Draft(menu, :prime_time, kitchen, Map(), 1)
        expect (draft.readiness != :late) == could_air(draft.scenes, kitchen)
      }
    }
  }
}

fn expect_no_worse(before: Draft, after: Draft) {
  expect can_air(after) or not can_air(before)
  expect after.timetable.finish() <= before.timetable.finish()
    or (can_air(after) and not can_air(before))
}

// Tries one more oven, and one more assistant, in every kitchen.
fn expect_help_to_help(menu: [Course]) {
  drafts = [1, 2, 3, 4].map(ovens => {
    [1, 2, 3, 4].map(
      assistants => Draft(menu, :prime_time, Kitchen { ovens, assistants }, Map(), 1)
    )
  })

  for row in 0..4 {
    for at in 1..4 {
      expect_no_worse(drafts[row][at - 1], drafts[row][at])
      expect_no_worse(drafts[at - 1][row], drafts[at][row])
    }
  }
}

test "more help stops no close call, and makes one later only to let it air" (seed: u32) {
  set_time_limit(120s)
  var rng = random.new(seed)
  expect_help_to_help(close_call(edit rng).0)
}

// Only the search for the reveals has this ready, and it would be five minutes early.
test "a lucky timetable ends at air time, so that no larger kitchen's can be later" {
  set_time_limit(120s)
  var menu = menu_of([:pie, :macaroni, :lasagne, :souffle, :trifle])
  menu[0].toggle(:rub_pastry)
  menu[1].toggle(:thicken_sauce)
  menu[4].toggle(:soak_sponge)
  draft = Draft(menu, :prime_time, Kitchen { ovens: 2, assistants: 3 }, Map(), 1)
  expect can_air(draft) and draft.timetable.overtime() == 0
  expect_help_to_help(menu)
}
