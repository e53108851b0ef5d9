import test_tabs { BrowserTab, becomes_true, css, open_tab, wait }
import ../playing { add_dish, go_on_air, new_game, resume, skip_the_pies_waits, text_of }
import ../rules/samples { commissioned, second_episode }
import ../rules/slots { Slot }

with test_tabs

fn pie_on_air() -> BrowserTab {
  tab = new_game()
  tab.set_frame_rate(5)
  expect tab.is_disabled(css("#go"))
  skip_the_pies_waits(tab)
  go_on_air(tab)
  tab
}

test "a broadcast is paid for first, loses viewers in the padding, and ends by itself" {
  set_time_limit(120s)
  tab = pie_on_air()
  expect text_of(tab, "#cash") == "£21.50"
  expect text_of(tab, ".meters dd") == "100,000 | 100,000 | 12:00"
  expect tab.count(css(".street .lit")) == 18
  tab.click("Fast")
  expect becomes_true(30s, () => text_of(tab, ".cues li:first-child span") == "Filling time")
  before = text_of(tab, "#watching")
  wait(1s)
  expect text_of(tab, "#watching") < before
  expect becomes_true(5s, () => tab.is_visible("The overnight ratings"))
  expect text_of(tab, "#rating") == "147,000"
}

test "a pause stops the clock" {
  tab = pie_on_air()
  wait(1s)
  tab.click("Pause")
  remaining = text_of(tab, "#remaining")
  wait(5s)
  expect text_of(tab, "#remaining") == remaining
  tab.click("Play")
  wait(1s)
  expect text_of(tab, "#remaining") < remaining
}

test "the broadcast waits while the help is open" {
  set_time_limit(120s)
  tab = pie_on_air()
  tab.click("How to play")
  remaining = text_of(tab, "#remaining")
  wait(5s)
  expect text_of(tab, "#remaining") == remaining
  tab.click("Back to the show")
  wait(1s)
  expect text_of(tab, "#remaining") < remaining
}

test "close-ups come one at a time, and a reload neither refunds them nor charges again" {
  set_time_limit(120s)
  tab = pie_on_air()
  for left in ["2 left", "1 left", "0 left"] {
    tab.click("Close-up")
    expect text_of(tab, "#close-ups") == left and tab.is_disabled("Close-up")
    wait(4s)
  }

  tab.reload()
  wait(4s)
  expect tab.is_disabled("Close-up") and text_of(tab, "#cash") == "£21.50"
}

test "Close-up keeps the focus, and does nothing until another can be called" {
  set_time_limit(120s)
  tab = pie_on_air()
  tab.press("tab")
  expect tab.is_focused("Close-up") and tab.is_enabled("Close-up")
  tab.press("enter")
  expect text_of(tab, "#close-ups") == "2 left"
  expect tab.is_focused("Close-up") and tab.is_disabled("Close-up")
  saved = tab.stored(:local, "series")
  tab.press("enter")
  expect text_of(tab, "#close-ups") == "2 left" and tab.stored(:local, "series") == saved
  expect becomes_true(10s, () => tab.is_enabled("Close-up"))
  expect text_of(tab, "#remaining") <= "11:35"
  tab.press("enter")
  expect text_of(tab, "#close-ups") == "1 left" and tab.is_focused("Close-up")
}

test "two tabs that watch the same broadcast collect its fee once" {
  set_time_limit(120s)
  tab = pie_on_air()
  other = open_tab("/")
  other.set_frame_rate(5)
  tab.click("Fast")
  other.click("Fast")
  wait(25s)
  expect text_of(tab, "#cash") == text_of(other, "#cash")
  expect text_of(tab, "#episode") == "1 of 8" and other.is_visible("Plan episode 2")
}

test "a tab that slept through the end of one broadcast shows the next from its start" {
  set_time_limit(120s)
  tab = pie_on_air()
  wait(3s)
  tab.click("Pause")

  // A frozen tab hears only of the latest save, so the series goes on in another browser.
  other = open_tab("/", browser: "other")
  other.store(:local, "series", tab.stored(:local, "series"))
  other.click("To the end")
  other.click("Plan episode 2")
  add_dish(other, "Cheese omelette")
  go_on_air(other)
  tab.store(:local, "series", other.stored(:local, "series"))
  expect text_of(tab, "#episode") == "2 of 8"
  expect text_of(tab, "#remaining") == "12:00"
}

test "a close-up from another tab neither moves nor restarts a paused broadcast" {
  set_time_limit(120s)
  tab = pie_on_air()
  wait(3s)
  tab.click("Pause")
  remaining = text_of(tab, "#remaining")
  open_tab("/").click("Close-up")
  wait(1s)
  expect text_of(tab, "#close-ups") == "2 left" and text_of(tab, "#remaining") == remaining
}

test "the host brings out the copies that were paid for, in order, and no others" {
  set_time_limit(120s)
  tab = pie_on_air()
  tab.click("Fast")
  var reveals = List<Text>()
  while tab.is_visible("Fast") {
    line = text_of(tab, "#subtitle")
    if line.contains("earlier") and not reveals.has(line) { reveals.push(line) }
    wait(400ms)
  }

  expect reveals == ["chilled pastry", "pie filling", "baked pie"].map(
    it => "And here's the {it} I made earlier!"
  )
}

test "the graph has a commission's target, and follows the average so far" {
  set_time_limit(120s)
  tab = resume(commissioned(:thrift, [:crumble, :tarts]))
  tab.set_frame_rate(5)
  go_on_air(tab)
  expect text_of(tab, ".level") == "Average 200,000 | Rosette at 297,000"

  // The graph is 240 high, and reaches 400,000.
  expect tab.attribute(css(".level.average path"), "d") == "M0 120H480"
  expect (tab.attribute(css(".level.rosette path"), "d") else "").starts_with("M0 61.")
  wait(8s)
  tab.click("Pause")
  expect text_of(tab, "#average") != "200,000"
  expect text_of(tab, ".level.average") == "Average {text_of(tab, "#average")}"
}

test "each slot's broadcast is on its own set" {
  set_time_limit(120s)
  slot = each(Slot.all)
  tab = resume(second_episode([:omelette], slot: slot))
  tab.set_frame_rate(5)
  go_on_air(tab)
  wait(4s)
  expect Slot.all.filter(it => tab.count(css(".set-{it.name}")) > 0) == [slot]
}
