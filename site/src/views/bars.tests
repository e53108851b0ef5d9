// Reading the charts with a finger.
import json
import test_tabs { BrowserTab, becomes_true, css, open_blank_tab, role, wait }
import ../playing { air_at_once, go_on_air, text_of }
import ../rules/dishes { Dish }
import ../rules/samples { second_episode }

with test_tabs

// A plan with two ovens and one assistant, on a touch screen that's 320 pixels wide.
fn on_a_phone(dishes: [Dish]) -> BrowserTab {
  tab = open_blank_tab()
  tab.add_touch_screen()
  tab.resize(320, 640)
  tab.store(:local, "series", json.encode(second_episode(dishes, slot: :prime_time, ovens: 2)))
  tab.visit("/")
  tab
}

fn tips(tab: BrowserTab) -> List<Text> { tab.texts(role(:tooltip)) }

test "a tap says what a bar is, until the next tap" {
  set_time_limit(120s)
  tab = on_a_phone([:pie, :lemon_pie])
  tab.tap(css("#order-2"))
  wait(10s)
  expect tips(tab) == ["Rub in the butter, 1:30"]
  tab.tap(css("#assistant-0-0"))
  expect tips(tab) == ["Trim the beef for copies 2, 3: 25 min"]
  tab.tap(css("h3", text: "The eight hours before"))
  expect tips(tab).is_empty()
  air_at_once(tab)
  tab.tap(css("#scene-2"))
  expect tips(tab) == ["Rub in the butter"]
}

const rows: List<Text> =
  ["order", "scene", "assistant-0", "oven-0", "oven-1"] + List.filled_by(8, lane => "side-{lane}")

// The last count fails for a chart that's added later, until its row is listed above.
test "on every screen, a tap shows all that pointing does, on the screen, and changes nothing" {
  set_time_limit(5m)
  tab = on_a_phone([:pie, :lemon_pie])
  tab.set_frame_rate(2)
  match each("planner", "on air", "review") {
    "on air" => {
      go_on_air(tab)
      wait(40s)
      tab.click("Pause")
    }
    "review" => air_at_once(tab)
    else => {}
  }

  saved = tab.stored(:local, "series")
  var tapped = 0
  for row in rows {
    for index in 0..tab.count(css("[id^={row}-][data-tip]")) {
      bar = css("#{row}-{index}")
      tab.tap(bar)
      expect tips(tab) == [tab.attribute(bar, "data-tip") else ""]
      tip = tab.bounding_box(role(:tooltip))
      expect tip.x >= 0.0 and tip.x + tip.width <= 320.0
      expect tip.y >= 0.0 and tip.y + tip.height <= 640.0
      tapped += 1
    }
  }

  expect tab.stored(:local, "series") == saved
  expect tapped > 5
    and tapped == tab.count(css("[data-tip]:not(button), [title], svg :has(> title)"))
}

test "a swipe from a chart scrolls the page, which puts the words away" {
  set_time_limit(120s)
  tab = on_a_phone([:pie, :lemon_pie])
  bar = each("#order-2", "#assistant-0-1", "#scene-2")
  if bar == "#scene-2" { air_at_once(tab) }
  tab.tap(css(bar))
  top = tab.bounding_box(css("#top")).y
  box = tab.bounding_box(css(bar))
  (x, y) = (box.width / 2.0, box.height - 5.0)
  tab.finger_down(css(bar), x, y)
  tab.finger_move(css(bar), x, if top < 0.0 { y + 90.0 } else { y - 90.0 })
  tab.finger_up()
  expect (tab.bounding_box(css("#top")).y - top).abs() > 30.0 and tips(tab).is_empty()
}

test "the words go at a scroll or a tap on them, and a mouse's click leaves none" {
  set_time_limit(120s)
  tab = on_a_phone([:pie, :lemon_pie])
  tab.tap(css("#order-2"))
  expect tips(tab).size == 1
  match each("scroll", "tap", "click") {
    "scroll" => tab.scroll_by(css("h1"), 0.0, 100.0)
    "tap" => tab.tap(role(:tooltip))
    else => tab.click(css("#order-4"))
  }

  expect tips(tab).is_empty()
}

test "the keys can go on from a tapped bar, with one tooltip at a time" {
  tab = on_a_phone([:pie, :lemon_pie])
  tab.tap(css("#order-2"))
  tab.press("right")
  expect tips(tab) == ["Made earlier: chilled pastry, 0:10"]
}

test "the words stay while the broadcast plays on, and go with it" {
  set_time_limit(120s)
  tab = on_a_phone([:pie, :lemon_pie])
  tab.set_frame_rate(4)
  go_on_air(tab)
  wait(15s)
  tab.tap(css("#scene-2"))
  remaining = text_of(tab, "#remaining")
  wait(20s)
  expect tips(tab) == ["Rub in the butter"] and text_of(tab, "#remaining") != remaining
  expect text_of(tab, "#close-ups") == "3 left"
  expect becomes_true(3m, () => tab.count(css("#rating")) == 1)
  expect tips(tab).is_empty()
}

test "the help mentions tapping" {
  tab = on_a_phone([])
  tab.click("How to play")
  expect tab.has_text(css("dialog"), "Tap a bar or point at it")
}
