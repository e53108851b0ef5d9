import random
import ../course { Course }
import ../episode { Draft }
import ../readiness { can_air, close_call }
import ../samples { menu_of }

fn expect_no_worse(before: Draft, after: Draft) {
  expect can_air(after) or not can_air(before)
  expect after.timetable.finish() <= before.timetable.finish()
    or (can_air(after) and not can_air(before))
}

// Tries one more oven, and one more assistant, in every kitchen.
fn expect_help_to_help(menu: [Course]) {
  drafts = [1, 2, 3, 4].map(ovens => {
    [1, 2, 3, 4].map(
      assistants => Draft(menu, :prime_time, Kitchen { ovens, assistants }, Map(), 1)
    )
  })

  for row in 0..4 {
    for at in 1..4 {
      expect_no_worse(drafts[row][at - 1], drafts[row][at])
      expect_no_worse(drafts[at - 1][row], drafts[at][row])
    }
  }
}

test "more help stops no close call, and makes one later only to let it air" (seed: u32) {
  set_time_limit(120s)
  var rng = random.new(seed)
  expect_help_to_help(close_call(edit rng).0)
}

// Only the search for the reveals has this ready, and it would be five minutes early.
test "a lucky timetable ends at air time, so that no larger kitchen's can be later" {
  set_time_limit(120s)
  var menu = menu_of([:pie, :macaroni, :lasagne, :souffle, :trifle])
  menu[0].toggle(:rub_pastry)
  menu[1].toggle(:thicken_sauce)
  menu[4].toggle(:soak_sponge)
  draft = Draft(menu, :prime_time, Kitchen { ovens: 2, assistants: 3 }, Map(), 1)
  expect can_air(draft) and draft.timetable.overtime() == 0
  expect_help_to_help(menu)
}
