import test_tabs { css, open_tab }
import ../playing { add_dish, air_at_once, new_game, skip_the_pies_waits, text_of }

with test_tabs

test "the ratings tab has the episodes so far, and the slots to come" {
  tab = new_game()
  skip_the_pies_waits(tab)
  air_at_once(tab)
  tab.click("Plan episode 2")
  tab.click("Ratings")
  expect text_of(tab, ".ratings b") == "147,000" and text_of(tab, "#target") == "150,000"
  expect text_of(tab, ".ladder li > :last-child")
    == "Your slot | Needs 150,000 | Needs 320,000 | Needs 580,000"
}

test "a pie and seven omelettes end the series, and another can begin" {
  set_time_limit(120s)
  tab = new_game()
  skip_the_pies_waits(tab)
  air_at_once(tab)
  for number in 2..=8 {
    tab.click("Plan episode {number}")
    add_dish(tab, "Cheese omelette")
    air_at_once(tab)
  }

  tab.click("End the series")
  expect tab.is_visible("A gap in the schedule")
  expect text_of(tab, ".ratings b") == "147,000 | 82,000" + " | 63,000".repeat(6)
  expect tab.attribute(css(".ratings li:nth-child(2) i"), "style") == "width: 55%;"

  // The omelettes took seven wages, seven boxes of eggs, six packs of cheese and one of butter.
  expect text_of(tab, "#summary")
    == "Your 8 episodes drew 607,000 viewers in all. You spent £190.00, and made 3 things earlier."
  tab.click("Make another series")
  expect text_of(tab, "#top dd") == "1 of 8 | Tuesday lunchtime | 150,000 | £80.00"
}
