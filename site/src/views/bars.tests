// Reading the charts with a finger.
import json
import test_tabs { BrowserTab, css, open_blank_tab, role, wait }
import ../playing { air_at_once, saturday_night }
import ../rules/dishes { Dish }

with test_tabs

// A plan with two ovens and one assistant, on a touch screen that's 320 pixels wide.
fn on_a_phone(dishes: [Dish]) -> BrowserTab {
  tab = open_blank_tab()
  tab.add_touch_screen()
  tab.resize(320, 640)
  tab.store(:local, "series", json.encode(saturday_night(dishes, ovens: 2)))
  tab.visit("/")
  tab
}

fn tips(tab: BrowserTab) -> List<Text> { tab.texts(role(:tooltip)) }

test "a tap says what a bar is, until the next tap" {
  set_time_limit(120s)
  tab = on_a_phone([:pie, :lemon_pie])
  tab.tap(css("#order-2"))
  wait(10s)
  expect tips(tab) == ["Rub in the butter, 1:30"]
  tab.tap(css("#assistant-0-0"))
  expect tips(tab) == ["Trim the beef for copies 2, 3: 25 min"]
  tab.tap(css("h3", text: "The eight hours before"))
  expect tips(tab).is_empty()
  air_at_once(tab)
  tab.tap(css("#scene-2"))
  expect tips(tab) == ["Rub in the butter"]
}
