// Steps that several page tests share.
import json
import test_tabs { BrowserTab, css, open_blank_tab, open_tab }
import ./rules/series { Series }

pub fn new_game() -> BrowserTab {
  tab = open_tab("/")
  tab.click("Plan the first episode")
  tab
}

pub fn resume(series: Series) -> BrowserTab {
  tab = open_blank_tab()
  tab.store(:local, "series", json.encode(series))
  tab.visit("/")
  tab
}

pub fn text_of(tab: BrowserTab, selector: Str) -> Text { tab.texts(css(selector)).join(" | ") }

// How the Backstage check is marked, and what it says, as in "good: 3 copies ready".
pub fn backstage_check(tab: BrowserTab) -> Text {
  mark = ["good", "doubtful", "failing"].filter(
    it => tab.count(css(".checks > .{it}:nth-child(2)")) == 1
  )
  "{mark.join(" ")}: {text_of(tab, ".checks > :nth-child(2) dd")}"
}

// The copies under the counter that aren't ready by air time.
pub fn marked_copies(tab: BrowserTab) -> Text { text_of(tab, ".shelf li:has(strong)") }

pub fn skip_the_pies_waits(tab: BrowserTab) {
  for step in ["Chill the pastry", "Braise slowly", "Cool the filling", "Bake the pie"] {
    tab.click("Skip: {step}")
  }
}

pub fn add_dish(tab: BrowserTab, label: Str) {
  tab.click("Add a dish")
  tab.click("Add {label}")
}

pub fn go_on_air(tab: BrowserTab) { tab.click(css("#go")) }

pub fn air_at_once(tab: BrowserTab) {
  go_on_air(tab)
  tab.click("To the end")
}

// Airs a plan that has this bill.
pub fn rating_for(tab: BrowserTab, bill: Str) -> Text {
  tab.click("Pay {bill} and go on air")
  tab.click("To the end")
  text_of(tab, "#rating")
}
