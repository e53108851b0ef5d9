// Steps that several page tests share.
import json
import test_tabs { BrowserTab, css, open_blank_tab, open_tab }
import ./rules/dishes { Dish }
import ./rules/series { Series }
import ./rules/timetable { Assistants, Ovens }

pub fn new_game() -> BrowserTab {
  tab = open_tab("/")
  tab.click("Plan the first episode")
  tab
}

// A plan for the second episode, after a first that won the best slot and plenty of cash.
pub fn saturday_night(dishes: [Dish], ovens: Ovens = 1, assistants: Assistants = 1) -> Series {
  hit = `{"slot":"lunchtime","dishes":[],"copies":0,"rating":580000,"spent":0,"earned":92000}`
  var series = json.decode<Series>(
    "\{\"cash\":100000,\"ovens\":1,\"larder\":[],\"history\":[{hit}],\"plan\":\{},\"phase\":\"planning\"}"
  )
  for dish in dishes { series.change_plan(:add(dish)) }
  series.change_plan(:set_ovens(ovens))
  series.change_plan(:set_assistants(assistants))
  series
}

pub fn resume(series: Series) -> BrowserTab {
  tab = open_blank_tab()
  tab.store(:local, "series", json.encode(series))
  tab.visit("/")
  tab
}

pub fn text_of(tab: BrowserTab, selector: Str) -> Text { tab.texts(css(selector)).join(" | ") }

pub fn skip_the_pies_waits(tab: BrowserTab) {
  for step in ["Chill the pastry", "Braise slowly", "Cool the filling", "Bake the pie"] {
    tab.click("Skip: {step}")
  }
}

pub fn add_dish(tab: BrowserTab, label: Str) {
  tab.click("Add a dish")
  tab.click("Add {label}")
}

pub fn go_on_air(tab: BrowserTab) { tab.click(css("#go")) }

pub fn air_at_once(tab: BrowserTab) {
  go_on_air(tab)
  tab.click("To the end")
}
