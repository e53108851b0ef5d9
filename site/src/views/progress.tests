import json
import test_tabs { css, open_tab, role }
import ../playing { add_dish, air_at_once, new_game, resume, skip_the_pies_waits, text_of }
import ../rules/aired { Aired }
import ../rules/commissions { Commission }
import ../rules/samples { commissioned, series_after }
import ../rules/series { Series }

with test_tabs

test "the ratings tab has the episodes so far, and the slots to come" {
  tab = new_game()
  skip_the_pies_waits(tab)
  air_at_once(tab)
  tab.click("Plan episode 2")
  tab.click("Ratings")
  expect text_of(tab, ".ratings b") == "147,000" and text_of(tab, "#target") == "150,000"
  expect text_of(tab, ".ladder li > :last-child")
    == "Your slot | Needs 150,000 | Needs 320,000 | Needs 580,000"
}

test "a pie and seven omelettes end the series, and another can begin" {
  set_time_limit(120s)
  tab = new_game()
  skip_the_pies_waits(tab)
  air_at_once(tab)
  for number in 2..=8 {
    tab.click("Plan episode {number}")
    add_dish(tab, "Cheese omelette")
    air_at_once(tab)
  }

  tab.click("End the series")
  expect tab.is_visible("A gap in the schedule")
  expect text_of(tab, ".ratings b") == "147,000 | 82,000" + " | 63,000".repeat(6)
  expect tab.attribute(css(".ratings li:nth-child(2) i"), "style") == "width: 55%;"

  // The omelettes took seven wages, seven boxes of eggs, six packs of cheese and one of butter.
  expect text_of(tab, "#summary")
    == "Your 8 episodes drew 607,000 viewers in all. You spent £190.00, and made 3 things earlier."
  tab.click("Make another series")
  tab.click("Wipe it")
  expect text_of(tab, "#top dd") == "1 of 8 | Tuesday lunchtime | 150,000 | £80.00"
}

test "the ratings chart has each episode's commission, and any rosette" {
  set_time_limit(120s)
  tab = resume(commissioned(:thrift, [:crumble, :tarts]))
  air_at_once(tab)
  tab.click("Plan episode 3")
  add_dish(tab, "Cheese omelette")
  tab.click("Not a moment wasted")
  tab.click("Full table")
  add_dish(tab, "Spaghetti")
  add_dish(tab, "Pancakes")
  for step in ["Sift the flour", "Whisk the batter", "Wait for bubbles"] {
    tab.click("Skip: {step}")
  }

  air_at_once(tab)
  tab.click("Plan episode 4")
  tab.click("Ratings")
  expect [1, 2, 3].map(row => text_of(tab, ".ratings li:nth-child({row}) small"))
    == ["", "Thrift week", "Full table"]
  expect tab.count(role(:img, "Rosette")) == 1
    and tab.count(css(".ratings li:nth-child(2) .rosette")) == 1
}

// A finished series whose last seven episodes took commissions, at teatime. The first few won.
fn finished_with(viewers: Int, rosettes: Int) -> Series {
  var history = List<Aired>()
  for week, commission in Commission.all[3..] {
    history.push(Aired {
      slot: :teatime,
      dishes: [:omelette],
      copies: 0,
      rating: if week < rosettes { 400_000 } else { 200_000 },
      spent: u32(commission.advance),
      earned: 0,
      commission,
      is_trailed: 0 < week <= rosettes,
    })
  }

  rating = viewers - history.sum(aired => aired.rating)
  history.insert(0, Aired {
    slot: :lunchtime,
    dishes: [:pie],
    copies: 0,
    rating,
    spent: 0,
    earned: 0,
  })

  series_after(history, phase: :finished)
}

test "a legend takes both the viewers and the rosettes, as the finale says" {
  (viewers, rosettes, title, next) = each(
    (6_500_000, 6, "A television legend", ""),
    (6_500_000, 5, "Dame Marjorie", ""),
    (6_499_000, 7, "A national treasure", "“Dame Marjorie” takes 6,500,000. "),
  )
  tab = resume(finished_with(viewers, rosettes))
  expect text_of(tab, "main h2") == title and tab.count(role(:img, "Rosette")) == rosettes
  expect text_of(tab, "#honors")
    == "{next}“A television legend” takes 6,500,000 viewers and 6 rosettes, and you won {rosettes} rosettes."
}

test "a cult following takes 1,500,000 viewers, and Marjorie has the last word" {
  (viewers, title, last_words, next) = each(
    (
      1_499_000,
      "A gap in the schedule",
      "They've taped over us, dear.",
      "“A cult following” takes 1,500,000.",
    ),
    (
      1_500_000,
      "A cult following",
      "Somebody knew me at the bus stop!",
      "“A household name” takes 3,000,000.",
    ),
  )
  tab = resume(finished_with(viewers, 0))
  expect text_of(tab, "main h2") == title and text_of(tab, "#subtitle") == last_words
  expect text_of(tab, "#honors").starts_with(next) and tab.count(role(:img, "Rosette")) == 0
}

test "making another series asks first, and declining keeps the finale and its save" {
  tab = resume(finished_with(6_500_000, 6))
  (finale, saved) = (tab.screen(), tab.stored(:local, "series"))
  tab.click("Make another series")
  expect tab.stored(:local, "series") == saved and tab.is_visible("Start a new series?")
  if each(true, false) { tab.click("Cancel") } else { tab.press("escape") }
  expect tab.screen() == finale and tab.is_focused("Make another series")
  tab.reload()
  expect tab.screen() == finale
  tab.click("Make another series")
  tab.click("Wipe it")
  expect text_of(tab, "#top dd") == "1 of 8 | Tuesday lunchtime | 150,000 | £80.00"
}

test "the question goes if another tab has already begun the next series" {
  tab = resume(finished_with(6_500_000, 6))
  tab.click("Make another series")
  expect tab.count(css("dialog")) == 1
  tab.store(:local, "series", json.encode(Series()))
  expect tab.count(css("dialog")) == 0 and text_of(tab, "#episode") == "1 of 8"
}

test "a welcome that slept through another tab's series doesn't wipe it" {
  tab = open_tab("/")
  saved = json.encode(finished_with(6_500_000, 6))
  tab.store(:local, "series", saved, is_heard: false)
  tab.click("Plan the first episode")
  expect tab.stored(:local, "series") == saved and tab.is_visible("Make another series")
}

test "the help explains commissions and rosettes" {
  tab = new_game()
  tab.click("How to play")
  expect tab.is_visible("Take a commission.") and tab.is_visible("Win rosettes.")
}

test "the help opens at its top on a phone" {
  tab = new_game()
  tab.resize(320, 640)
  tab.click("How to play")
  expect tab.bounding_box(css("dialog h2")).y > 0.0 and tab.is_focused("Back to the show")
}
