// Menus that are hard to fit into their kitchens, and what the planner says of each.
import test_tabs { css }
import ../../playing {
  air_at_once, backstage_check, go_on_air, marked_copies, rating_for, resume, text_of,
}
import ../dishes { Dish }
import ../samples { commissioned, second_episode }

with test_tabs

test "pizza, crumble and soufflé are ready in all six orders" {
  set_time_limit(120s)
  var dishes: List<Dish> = [:pizza, :crumble, :souffle]
  dishes.swap(0, each(0..3))
  dishes.swap(1, each(1..3))
  expect backstage_check(resume(second_episode(dishes, slot: :prime_time)))
    == "good: 6 copies ready"
}

test "crumble and lemon pie are ready with one oven and one assistant, and go on air" {
  tab = resume(second_episode([:crumble, :lemon_pie], slot: :prime_time))
  expect backstage_check(tab) == "good: 5 copies ready"
  go_on_air(tab)
  expect tab.is_visible("To the end")
}

test "pie and trifle need two ovens, however many assistants there are" {
  expect backstage_check(
    resume(second_episode([:pie, :trifle], slot: :prime_time, ovens: 2, assistants: 2))
  ) == "good: 6 copies ready"
  tab = resume(second_episode([:pie, :trifle], slot: :prime_time, assistants: 4))
  expect backstage_check(tab).ends_with(" late") and tab.is_disabled(css("#go"))
}

test "macaroni and lemon pie are ready, though they end just at air time" {
  series = second_episode([:macaroni, :lemon_pie], slot: :prime_time)
  expect backstage_check(resume(series)) == "good: 5 copies ready"
  expect series.draft().timetable.finish() == 8 * 60 * 60
}

test "pie and pizza are late with one oven, and ready with two" {
  tab = resume(second_episode([:pie, :pizza], slot: :prime_time))
  expect backstage_check(tab).ends_with(" late")
  tab.click("Buy an oven")
  expect backstage_check(tab) == "good: 6 copies ready"
}

test "if a reveal is rushed forward, the work is handed out again to meet it" {
  set_time_limit(120s)
  tab = resume(second_episode([:lemon_pie, :spaghetti, :pie], slot: :prime_time, ovens: 2))
  expect backstage_check(tab) == "doubtful: Done 9 min in"
  expect marked_copies(tab).contains("Copy 3: lemon pie")
  tab.click("Quicker: Weigh the flour")
  expect backstage_check(tab).starts_with("doubtful: Done ") and tab.is_enabled(css("#go"))
}

test "tarts and then lemon pie air, with the pie finished at the very second of its reveal" {
  set_time_limit(120s)
  series = second_episode([:tarts, :lemon_pie], slot: :prime_time)
  tab = resume(series)
  expect backstage_check(tab) == "doubtful: Done 15 min in"
  expect marked_copies(tab) == "Copy 5: lemon pie (cutting it fine)"
  expect series.draft().timetable.overtime_for(4) == 900
  tab.click("Pay £57.00 and go on air")
  tab.reload()
  tab.click("To the end")
  expect text_of(tab, "#rating") == "717,000"
}

test "soufflé can come before lemon pie, since the work is handed out for its reveal" {
  set_time_limit(120s)
  tab = resume(commissioned(:meringue, [:souffle, :lemon_pie], slot: :evening, cash: 2100))
  expect backstage_check(tab).starts_with("doubtful: Done ")
  air_at_once(tab)
  expect text_of(tab, "#rating") == "515,000" and text_of(tab, "#cash") == "£96.80"
}

test "crumble, lemon pie and pizza use the grace with one oven and one assistant" {
  set_time_limit(120s)
  tab = resume(second_episode([:crumble, :lemon_pie, :pizza], slot: :prime_time))
  expect backstage_check(tab).starts_with("doubtful: Done ")
  expect rating_for(tab, "£107.50") == "1,008,000"
}

test "lasagne with its garlic skipped, and then Wellington, airs within the grace" {
  set_time_limit(120s)
  tab = resume(second_episode([:lasagne, :wellington], slot: :prime_time, assistants: 2))
  tab.click("Skip: Peel the garlic")
  expect backstage_check(tab).starts_with("doubtful: Done ")
  expect rating_for(tab, "£270.50") == "1,017,000"
}

test "a plan that airs with two assistants airs with three, or four" {
  set_time_limit(120s)
  (assistants, bill) = each((2, "£225.50"), (3, "£237.50"), (4, "£249.50"))
  tab = resume(second_episode([:wellington, :lasagne], slot: :prime_time, assistants: assistants))
  for step in ["Weigh the flour", "Roll it out", "Lay the lattice"] { tab.click("Skip: {step}") }
  tab.click("Lasagne")
  for step in ["Peel the garlic", "Whisk in the milk"] { tab.click("Skip: {step}") }
  expect backstage_check(tab) == "doubtful: Done 10 min in"
  expect rating_for(tab, bill) == "821,000"
}
