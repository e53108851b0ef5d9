// What the page shows and does when backstage is still cooking at air time.
import test_tabs { css }
import ../playing {
  air_at_once, backstage_check, go_on_air, marked_copies, rating_for, resume, text_of,
}
import ../rules/samples { commissioned, second_episode }

with test_tabs

test "two pies air four minutes before they're done, and carry on after a reload" {
  set_time_limit(120s)
  tab = resume(second_episode([:pie, :lemon_pie], slot: :prime_time, cash: 12_500, ovens: 2))
  expect backstage_check(tab) == "doubtful: Done 4 min in"
  expect text_of(tab, ".checks dd") == "5:20 to fill | Done 4 min in | £0.00 to spare"
  expect text_of(tab, "#advice").starts_with("We're short")
  expect marked_copies(tab) == "Copy 6: lemon pie (cutting it fine)"
  expect text_of(tab, ".job.in-grace") == "Brown the peaks" and tab.count(css(".late")) == 0
  go_on_air(tab)
  tab.reload()
  tab.click("To the end")
  expect text_of(tab, "#rating") == "848,000" and text_of(tab, "#cash") == "£136.76"
  tab.reload()
  expect text_of(tab, "#rating") == "848,000" and text_of(tab, "#cash") == "£136.76"
}

test "a second assistant has the two pies ready, for a wage and the same rating" {
  set_time_limit(120s)
  tab = resume(second_episode([:pie, :lemon_pie], slot: :prime_time, ovens: 2, assistants: 2))
  expect backstage_check(tab) == "good: 6 copies ready" and marked_copies(tab) == ""
  expect rating_for(tab, "£137.00") == "848,000"
}

test "the grace doesn't make up for having no assistant, or too few ovens" {
  (ovens, assistants, verdict) = each((2, 0, "Nobody there"), (1, 1, "3 h 35 min late"))
  tab = resume(
    second_episode([:pie, :lemon_pie], slot: :prime_time, ovens: ovens, assistants: assistants)
  )
  expect backstage_check(tab) == "failing: {verdict}" and tab.is_disabled(css("#go"))
}

test "the director mentions the grace when nothing else is wrong, and it all fits a phone" {
  set_time_limit(120s)
  tab = resume(second_episode([:pie, :spaghetti, :lemon_pie], slot: :prime_time, ovens: 2))
  expect text_of(tab, ".checks dd") == "To the second | Done 9 min in | £359.50 to spare"
  expect text_of(tab, "#advice")
    .starts_with("Backstage will still be cooking as the program begins")
  expect marked_copies(tab)
    == "Copy 3: baked pie (cutting it fine) | Copy 8: lemon pie (cutting it fine)"
  tab.resize(320, 640)
  expect not tab.overflows_horizontally(css("html"))
  expect tab.bounding_boxes(css(".checks :is(dt, dd)")).all(line => line.height < 24.0)
  for at in 1..=3 {
    expect not tab.overflows_horizontally(css(".checks > :nth-child({at})"))
  }

  expect rating_for(tab, "£140.50") == "907,000"
}

test "the director mentions a failing check before the grace" {
  tab = resume(
    second_episode([:pie, :spaghetti, :lemon_pie], slot: :prime_time, cash: 14_049, ovens: 2)
  )
  expect backstage_check(tab) == "doubtful: Done 9 min in" and tab.is_disabled(css("#go"))
  expect text_of(tab, "#advice").starts_with("We can't afford it")
}

test "exactly 15 minutes is within the grace" {
  set_time_limit(120s)
  tab = resume(second_episode([:lasagne, :wellington], slot: :prime_time, assistants: 2))
  expect backstage_check(tab) == "doubtful: Done 12 min in"
  tab.click("Skip: Melt the butter")
  expect backstage_check(tab) == "doubtful: Done 15 min in"
  expect rating_for(tab, "£270.50") == "1,006,000"
}

test "a plan that ends after the grace is late, counting from air time, and can't air" {
  tab = resume(second_episode([:lasagne, :wellington], slot: :prime_time, ovens: 2))
  expect backstage_check(tab) == "failing: 17 min late" and tab.is_disabled(css("#go"))
  expect text_of(tab, "#advice").starts_with("The copies won't be ready")
  expect marked_copies(tab) == "Copy 3: baked lasagne (not ready)"
  expect tab.attribute(css(".job.late"), "aria-label") == "Bake the lasagne for copy 3: 1 h 45 min"
  expect tab.count(css(".in-grace")) == 0
}

test "in a late plan, even a copy that's done five minutes in is marked as not ready" {
  tab = resume(second_episode([:spaghetti, :wellington, :trifle], slot: :prime_time))
  expect backstage_check(tab) == "failing: 20 min late"
  expect marked_copies(tab)
    == "Copy 5: roast Wellington (not ready) | Copy 8: set trifle (not ready)"
  expect tab.count(css(".job.late")) == 2 and tab.count(css(".in-grace")) == 0
}

test "a plan can't air if a copy would miss its reveal, and the director says which" {
  set_time_limit(120s)
  tab = resume(second_episode([:tarts, :lemon_pie], slot: :prime_time))
  tab.click("Skip: Dollop the jam")
  expect backstage_check(tab) == "failing: 15 min late" and tab.is_disabled(css("#go"))
  expect marked_copies(tab) == "Copy 2: baked tarts (not ready)"
  expect text_of(tab, "#advice")
    == "Marjorie needs copy 2 at 4:30, but it isn't done until 15:00. Put its dish later, linger before its reveal, or add an oven or an assistant."
  tab.click("Buy an oven")
  expect backstage_check(tab) == "good: 5 copies ready" and tab.is_enabled(css("#go"))
}

test "the last seconds before a reveal can be rushed away, and lingered back" {
  set_time_limit(120s)
  tab = resume(second_episode([:lemon_pie, :tarts], slot: :prime_time))
  expect backstage_check(tab) == "doubtful: Done 15 min in"
  tab.click("Quicker: Weigh the flour")
  expect backstage_check(tab) == "failing: 15 min late"
  expect text_of(tab, "#advice")
    .starts_with("Marjorie needs copy 5 at 14:45, but it isn't done until 15:00.")
  tab.click("Slower: Roll it out")
  expect backstage_check(tab) == "doubtful: Done 15 min in"
}

test "a commission's plan can use the grace" {
  set_time_limit(120s)
  tab = resume(commissioned(:meringue, [:lemon_pie, :souffle], slot: :evening, cash: 2100))
  expect text_of(tab, ".checks dd") == "0:40 to fill | Done 10 min in | £0.00 to spare | Terms met"
  air_at_once(tab)
  expect text_of(tab, "#rating") == "514,000" and text_of(tab, "#cash") == "£96.68"
  tab.click("Plan episode 3")
  expect tab.count(css("#trailer")) == 0
}

test "a plan that's ready by air time has a green check, and no copy is marked" {
  set_time_limit(120s)
  tab = resume(second_episode([:crumble, :tarts]))
  expect backstage_check(tab) == "good: 4 copies ready" and marked_copies(tab) == ""
  expect rating_for(tab, "£60.00") == "298,000"
}

test "the help explains the grace" {
  tab = resume(second_episode([]))
  tab.click("How to play")
  expect tab.has_text(css("dialog"), "Backstage has 15 minutes' grace after air time")
}
