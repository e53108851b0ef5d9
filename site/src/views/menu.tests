import test_tabs { BrowserTab, css, open_tab }
import ../playing { add_dish, air_at_once, new_game, skip_the_pies_waits, text_of }

with test_tabs

test "the cookbook says what's shared, what's chosen and what's still to earn" {
  tab = new_game()
  tab.click("Add a dish")
  expect text_of(tab, "#dish-tarts small") == "1 h 51 min · £5.03 each | Shares shortcrust"
  expect text_of(tab, "#dish-spaghetti .tags small") == "tomato sauce | pasta"
  expect tab.has_text(css("#dish-pizza"), "Comes with Wednesday teatime")
  expect tab.is_disabled("Add Steak and ale pie") and tab.is_disabled("Add Pizza")
}

test "a new dish opens with its long waits skipped, and the menu fills up" {
  tab = new_game()
  add_dish(tab, "Pancakes")
  expect text_of(tab, ".step.skipped strong") == "Rest the batter"
  add_dish(tab, "Jam tarts")
  expect tab.is_disabled("The menu is full")
  tab.click("Pancakes")
  expect tab.is_visible("Skip: Flip it")
}

test "dropping the open dish opens another, and dropping the last leaves an invitation" {
  tab = new_game()
  add_dish(tab, "Pancakes")
  tab.click("Drop Pancakes")
  expect tab.is_visible("Skip: Bake the pie")
  tab.click("Drop Steak and ale pie")
  expect tab.is_visible("What's cooking this week?")
}

test "whichever dish comes second repeats the pastry, and the order is saved" {
  tab = new_game()
  add_dish(tab, "Jam tarts")
  expect text_of(tab, "#about-rub_pastry") == "Seen already"
  tab.drag(css(".courses li:last-child .name"), css(".courses li:first-child > :first-child"))
  tab.reload()
  expect text_of(tab, ".course .name") == "Jam tarts | Steak and ale pie"
  expect text_of(tab, "#about-rub_pastry") != "Seen already"
}

fn pie_recut() -> BrowserTab {
  tab = new_game()
  skip_the_pies_waits(tab)
  tab.click("Skip: Weigh the flour")
  tab.click("Slower: Sear the beef")
  tab
}

test "a dish that's dropped comes back with its cuts and paces, even after a reload" {
  set_time_limit(120s)
  tab = pie_recut()
  expect text_of(tab, ".checks dd").starts_with("2:00 to fill | 4 copies ready")
  before = tab.screen()
  tab.click("Drop Steak and ale pie")
  expect text_of(tab, ".checks dd") == "Nothing to cook | No copies | £68.00 to spare"
  tab.reload()
  add_dish(tab, "Steak and ale pie")
  expect tab.screen() == before
}

test "a dish that was dropped from one episode has its default cuts in the next" {
  set_time_limit(120s)
  tab = pie_recut()
  tab.click("Drop Steak and ale pie")
  add_dish(tab, "Cheese omelette")
  air_at_once(tab)
  tab.click("Plan episode 2")
  add_dish(tab, "Steak and ale pie")
  expect text_of(tab, ".step.skipped strong")
    == "Chill the pastry | Braise slowly | Cool the filling | Bake the pie"
  expect text_of(tab, "#step-sear_beef .length") == "1:15"
}
