// Steps that several page tests share.
import test_tabs { BrowserTab, css }

pub fn text_of(tab: BrowserTab, selector: Str) -> Text { tab.texts(css(selector)).join(" | ") }

pub fn skip_the_pies_waits(tab: BrowserTab) {
  for step in ["Chill the pastry", "Braise slowly", "Cool the filling", "Bake the pie"] {
    tab.click("Skip: {step}")
  }
}
