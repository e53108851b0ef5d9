import test_tabs { css, open_tab }
import ../playing { new_game, skip_the_pies_waits, text_of }

with test_tabs

test "the bill has the pie that's cooked on air, and each copy in full" {
  tab = new_game()
  tab.click("Bill £32.00")
  expect text_of(tab, "tbody tr:first-child > *") == "Stewing beef | 500 g | – | 1 × 500 g | £9.00"
  skip_the_pies_waits(tab)
  expect tab.texts(css("tbody tr")) == [
    "Stewing beef 1,500 g – 3 × 500 g £27.00",
    "Butter 450 g – 2 × 250 g £6.00",
    "Ale 990 ml – 2 × 500 ml £6.00",
    "Flour 900 g – 2 × 500 g £3.00",
    "Eggs 2 – 1 × 6 £2.50",
    "Onions 6 – 2 × 3 £2.00",
  ]
  expect text_of(tab, ".ledger dd") == "£46.50 | £12.00 | £0.00 | £58.50"
}

test "an empty menu has nothing to buy" {
  tab = new_game()
  tab.click("Drop Steak and ale pie")
  tab.click("Buy an oven")
  tab.click("Bill £52.00")
  expect tab.is_visible("There's nothing to buy yet.")
  expect text_of(tab, ".ledger dd") == "£0.00 | £12.00 | £40.00 | £52.00"
}
