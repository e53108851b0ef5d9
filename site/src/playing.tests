// Steps that several page tests share.
import test_tabs { BrowserTab, css, open_tab }

pub fn new_game() -> BrowserTab {
  tab = open_tab("/")
  tab.click("Plan the first episode")
  tab
}

pub fn text_of(tab: BrowserTab, selector: Str) -> Text { tab.texts(css(selector)).join(" | ") }

pub fn skip_the_pies_waits(tab: BrowserTab) {
  for step in ["Chill the pastry", "Braise slowly", "Cool the filling", "Bake the pie"] {
    tab.click("Skip: {step}")
  }
}

pub fn add_dish(tab: BrowserTab, label: Str) {
  tab.click("Add a dish")
  tab.click("Add {label}")
}

pub fn go_on_air(tab: BrowserTab) { tab.click(css("#go")) }

pub fn air_at_once(tab: BrowserTab) {
  go_on_air(tab)
  tab.click("To the end")
}
