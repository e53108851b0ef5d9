import test_tabs { css, open_tab }
import ../playing { add_dish, new_game, text_of }

with test_tabs

test "the cookbook says what's shared, what's chosen and what's still to earn" {
  tab = new_game()
  tab.click("Add a dish")
  expect text_of(tab, "#dish-tarts small") == "1 h 51 min · £5.03 each | Shares shortcrust"
  expect text_of(tab, "#dish-spaghetti .tags small") == "tomato sauce | pasta"
  expect tab.has_text(css("#dish-pizza"), "Comes with Wednesday teatime")
  expect tab.is_disabled("Add Steak and ale pie") and tab.is_disabled("Add Pizza")
}

test "a new dish opens with its long waits skipped, and the menu fills up" {
  tab = new_game()
  add_dish(tab, "Pancakes")
  expect text_of(tab, ".step.skipped strong") == "Rest the batter"
  add_dish(tab, "Jam tarts")
  expect tab.is_disabled("The menu is full")
  tab.click("Pancakes")
  expect tab.is_visible("Skip: Flip it")
}

test "dropping the open dish opens another, and dropping the last leaves an invitation" {
  tab = new_game()
  add_dish(tab, "Pancakes")
  tab.click("Drop Pancakes")
  expect tab.is_visible("Skip: Bake the pie")
  tab.click("Drop Steak and ale pie")
  expect tab.is_visible("What's cooking this week?")
}

test "whichever dish comes second repeats the pastry, and the order is saved" {
  tab = new_game()
  add_dish(tab, "Jam tarts")
  expect text_of(tab, "#about-rub_pastry") == "Seen already"
  tab.drag(css(".courses li:last-child .name"), css(".courses li:first-child > :first-child"))
  tab.reload()
  expect text_of(tab, ".course .name") == "Jam tarts | Steak and ale pie"
  expect text_of(tab, "#about-rub_pastry") != "Seen already"
}
