import test_tabs { open_tab }
import ../playing { new_game, skip_the_pies_waits, text_of }

with test_tabs

test "the desk follows the pie from six hours down to the second" {
  tab = new_game()
  expect text_of(tab, ".checks dd") == "5:48:40 over | No copies | £48.00 to spare"
  expect text_of(tab, "#advice").contains("Click the red waits")
  skip_the_pies_waits(tab)
  expect text_of(tab, ".checks dd") == "1:50 to fill | 3 copies ready | £21.50 to spare"
  expect text_of(tab, "#advice").starts_with("We're short")
  for step in [
    "Rub in the butter", "Sear the beef", "Fill and crimp", "Pour in the ale", "Slice the onions",
  ] {
    tab.click("Slower: {step}")
  }

  expect text_of(tab, ".checks dd") == "To the second | 3 copies ready | £21.50 to spare"
  expect text_of(tab, "#advice").starts_with("That's a program")
}

test "the desk says how late and how dear a plan is" {
  tab = new_game()
  skip_the_pies_waits(tab)
  tab.click("Skip: Trim the beef")
  tab.click("Skip: Slice the onions")
  expect text_of(tab, ".checks .failing dd") == "3 min late"
  tab.click("Buy an oven")
  expect text_of(tab, ".checks .failing dd") == "£18.50 short"
  tab.click("Send an assistant home")
  expect text_of(tab, ".checks .failing dd") == "Nobody there | £6.50 short"
}
