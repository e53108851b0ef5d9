import test_tabs { css, open_tab }
import ../playing { add_dish, air_at_once, go_on_air, new_game, skip_the_pies_waits, text_of }

with test_tabs

test "a good rating brings a sponsor, who pays what the offer said" {
  tab = new_game()
  tab.click("Sponsor")
  expect tab.is_disabled(css("#offer-dairy"))
  skip_the_pies_waits(tab)
  air_at_once(tab)
  expect text_of(tab, ".new-offer") == "Buttercup Dairy would like to sponsor you."
  tab.click("Plan episode 2")
  add_dish(tab, "Cheese omelette")
  tab.click("Sponsor Offers")
  tab.click(css("#offer-dairy"))
  tab.click(css("#offer-dairy"))
  expect text_of(tab, "#offer-dairy .worth") == "£8.00 Click to sign"
  tab.click(css("#offer-dairy"))
  go_on_air(tab)
  expect text_of(tab, "#subtitle") == "Brought to you by Buttercup Dairy."
  tab.click("To the end")
  expect tab.texts(css(".ledger div")).has("Buttercup Dairy £8.00")
  expect tab.count(css(".new-offer")) == 0
}
