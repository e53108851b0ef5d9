import random
import ./course { Course }
import ./dishes { Dish }
import ./episode { Draft, Episode }
import ./samples { menu_of }
import ./timetable { Kitchen }

// A model, from README.md's words. It plays the program against the kitchen's clock.
pub fn can_air(draft: Draft) -> Bool {
  air_time = 8 * 60 * 60
  var now = air_time, revealed = 0
  for scene in draft.scenes {
    if scene is :reveal(_, _) {
      work = draft.timetable.jobs.filter(job => job.batch.copies.has(revealed))
      if work.any(job => job.end() > now or job.end() > air_time + 15 * 60) { return false }
      revealed += 1
    }

    now += scene.seconds()
  }

  true
}

fn airs(menu: [Course], kitchen: Kitchen) -> Bool {
  _ = Episode.produce(menu, :prime_time, kitchen, Map(), 1) catch _ { return false }
  true
}

// A plan that fits the slot, and whose last copy is finished within 20 minutes of air time.
pub fn close_call(edit rng: random.Rng) -> (List<Course>, Kitchen) {
  loop {
    var menu = menu_of(rng.sample(Dish.all, 2 + rng.below(2)))
    for edit course in menu {
      for step in course.dish.steps() {
        if course.shows(step) and rng.chance(0.125) { course.toggle(step) }
      }
    }

    kitchen = Kitchen { ovens: 1 + rng.below(2), assistants: 1 + rng.below(2) }
    draft = Draft(menu, :prime_time, kitchen, Map(), 1)
    if draft.spare_seconds() >= 0 and draft.timetable.overtime().abs() <= 1200 {
      return (menu, kitchen)
    }
  }
}

test "close calls air just when the model says so, and the planner agrees" {
  set_time_limit(120s)
  var rng = random.new(1), outcomes = Set<(Bool, Bool, Bool)>()
  for _ in 0..100 {
    (menu, kitchen) = close_call(edit rng)
    draft = Draft(menu, :prime_time, kitchen, Map(), 1)
    expect airs(menu, kitchen) == can_air(draft)
    expect (draft.readiness != :late) == can_air(draft)
    overtime = draft.timetable.overtime()
    expect (draft.readiness == :cutting_it_fine) == (can_air(draft) and overtime > 0)
    outcomes.add((overtime > 0, overtime > 900, can_air(draft)))
  }

  // Some were ready, some used the grace, some missed a reveal, and some were too late.
  expect outcomes.size == 4
}
