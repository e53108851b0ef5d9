import json
import test_tabs { BrowserTab, css, open_blank_tab, open_tab, role, wait }
import ./playing { add_dish, air_at_once, go_on_air, new_game, skip_the_pies_waits, text_of }
import ./rules/dishes { Dish }
import ./rules/series { Series }

with test_tabs

test "README.md's first episode plays just as it's shown there" {
  set_time_limit(120s)
  tab = open_tab("/")
  tab.click("Plan the first episode")
  expect text_of(tab, "#cash") == "£80.00" and tab.is_visible("5:48:40 over")
  expect text_of(tab, ".step.wait strong")
    == "Chill the pastry | Braise slowly | Cool the filling | Bake the pie"
  skip_the_pies_waits(tab)
  expect text_of(tab, ".checks dd") == "1:50 to fill | 3 copies ready | £21.50 to spare"
  tab.click("Bill £58.50")
  expect tab.texts(css(".ledger div"))[..2] == ["Ingredients £46.50", "Assistants £12.00"]
  tab.click("Pay £58.50 and go on air")
  tab.click("To the end")
  expect text_of(tab, "#rating") == "147,000" and text_of(tab, "#target") == "150,000"
  expect tab.texts(css(".ledger div"))[..2] == ["The channel's fee £35.00", "Advertising £17.64"]
  expect text_of(tab, "#cash") == "£74.14"
}

test "the welcome shows once, and a half-made plan outlasts a reload" {
  tab = open_tab("/")
  expect text_of(tab, "#subtitle") == "And here's one I made earlier!"
  tab.click("Plan the first episode")
  tab.click("Skip: Bake the pie")
  tab.reload()
  expect text_of(tab, ".shelf li") == "Copy 1: baked pie"
}

test "the band stays muted after a reload" {
  tab = new_game()
  expect tab.attribute("Mute", "aria-pressed") == "false"
  tab.click("Mute")
  tab.reload()
  expect tab.attribute("Mute", "aria-pressed") == "true"
}

test "starting over asks first" {
  set_time_limit(120s)
  tab = new_game()
  skip_the_pies_waits(tab)
  air_at_once(tab)
  tab.click("How to play")
  tab.click("Start over")
  tab.click("Cancel")
  expect text_of(tab, "#cash") == "£74.14"
  tab.click("Start over")
  tab.click("Wipe it")
  expect text_of(tab, "#cash") == "£80.00" and tab.count(css("dialog")) == 0
}

test "a save whose books don't balance is refused, and the player is told" {
  tab = new_game()
  saved = tab.stored(:local, "series") else panic("the series is saved")
  tab.store(:local, "series", saved.replace(`"cash":8000`, `"cash":900000`))
  tab.reload()
  expect tab.is_visible("Your saved series couldn't be read, so this will be a new one.")
  tab.click("Plan the first episode")
  expect text_of(tab, "#cash") == "£80.00"
}

test "a saved broadcast that wasn't paid for doesn't go out" {
  set_time_limit(120s)
  tab = new_game()
  skip_the_pies_waits(tab)
  go_on_air(tab)
  saved = tab.stored(:local, "series") else panic("the series is saved")
  tab.reload()
  expect tab.is_visible("To the end")
  forged = saved.replace(`"paid":5850`, `"paid":0`).replace(`"cash":2150`, `"cash":8000`)
  tab.store(:local, "series", forged)
  tab.reload()
  expect not tab.is_visible("To the end")
  expect tab.is_visible("Your saved series couldn't be read, so this will be a new one.")
}

// A save from each stage of a series that has one of these dishes in each episode.
fn saves_along(dishes: [Dish]) -> List<Text> {
  var series = Series(), saves = List<Text>()
  series.change_plan(:remove(:pie))
  for dish in dishes {
    series.change_plan(:add(dish))

    // The first episode's pie comes back as it was dropped, with no cuts.
    for step in dish.steps() {
      if step.is_wait() and series.plan.menu[0].shows(step) {
        series.change_plan(:toggle(dish, step))
      }
    }

    saves.push(json.encode(series))
    series.go_on_air()
    saves.push(json.encode(series))
    series.wrap()
    saves.push(json.encode(series))
    series.move_on()
  }

  saves
}

// These have the same dish in two episodes, and two dishes in the same episode.
test "a tab that wakes to any other stage of any series shows just what a reload would" {
  set_time_limit(5m)
  saves = saves_along([:spaghetti, :spaghetti]) + saves_along([:pie])
  (earlier, later) = (each(saves), each(saves))
  if earlier == later { return }
  tab = open_blank_tab()
  tab.set_frame_rate(2)
  tab.store(:local, "series", earlier)
  tab.visit("/")
  wait(1s)
  tab.store(:local, "series", later)
  on_waking = tab.screen()
  tab.reload()
  expect on_waking == tab.screen()
}

test "the game can be played when the browser won't save it" {
  tab = open_tab("/")
  tab.set_storage_full(true)
  tab.click("Plan the first episode")
  skip_the_pies_waits(tab)
  expect tab.count(css(".shelf li")) == 3
}

test "the planner, the broadcast and the review fit a phone" {
  set_time_limit(120s)
  tab = new_game()
  tab.resize(360, 740)
  skip_the_pies_waits(tab)
  add_dish(tab, "Jam tarts")
  tab.click("Drop Jam tarts")
  for department in ["Bill £58.50", "Sponsor", "Ratings", "Backstage"] {
    tab.click(department)
    expect not tab.overflows_horizontally(css("html"))
  }

  go_on_air(tab)
  expect not tab.overflows_horizontally(css("html"))
  tab.click("To the end")
  expect not tab.overflows_horizontally(css("html"))
}

// Goes round the page with Tab, and along each chart with the right arrow.
fn tips_shown_by_keys(tab: BrowserTab) -> List<Text> {
  var tips = List<Text>()

  // This scrolls to the top, which would hide the first tooltip if it came in the same step.
  tab.focus("How to play")
  tab.press("shift+tab")
  loop {
    // On a department's tab, the arrow would open the next department.
    if tab.count(css("[role=tooltip], [role=tab]:focus")) == 0 { tab.press("right") }
    while tab.texts(role(:tooltip)) is [tip] and tips.last() != tip {
      tips.push(tip)
      tab.press("right")
    }

    tab.press("tab")
    if tab.is_focused(role(:button, "Mute")) { return tips }
  }
}

test "on every screen, the keys can show all that's shown under the pointer" {
  set_time_limit(5m)
  tab = new_game()
  tab.set_frame_rate(2)
  skip_the_pies_waits(tab)
  match each("Backstage", "Bill £58.50", "Sponsor", "Ratings", "on air", "review") {
    "on air" => {
      go_on_air(tab)
      wait(10s)
      tab.click("Pause")
    }
    "review" => air_at_once(tab)
    department => tab.click(department)
  }

  expect tips_shown_by_keys(tab).size == tab.count(css("[data-tip], [title], svg :has(> title)"))
}

fn has_focus(tab: BrowserTab, selector: Str) -> Bool { tab.count(css("{selector}:focus")) == 1 }

// Four presses take any pace or stepper as far as it goes, and leave any switch as it was.
test "no button that stays on the screen loses the focus by being pressed" {
  set_time_limit(5m)
  tab = new_game()
  tab.set_frame_rate(2)
  skip_the_pies_waits(tab)
  match each("planner", "full menu", "on air") {
    "full menu" => {
      add_dish(tab, "Jam tarts")
      tab.press_in("Add a dish", "enter")
      tab.press_in("Add Pancakes", "enter")
      expect tab.is_focused("The menu is full")
      tab.press("enter")
      expect tab.count(css("dialog")) == 0
      return
    }
    "on air" => go_on_air(tab)
    else => {}
  }

  tab.press_in("How to play", "tab")
  while has_focus(tab, "main ") {
    is_way_out = has_focus(tab, ":is(#go, [aria-label^=Drop], .transport > :last-child)")
    if has_focus(tab, "button") and not is_way_out {
      for _ in 0..4 {
        tab.press("enter")
        expect has_focus(tab, "button:enabled")
      }
    }

    tab.press("tab")
  }
}

test "clicking about at random breaks nothing" {
  set_time_limit(120s)
  tab = new_game()
  tab.set_frame_rate(2)
  skip_the_pies_waits(tab)
  tab.run_random_steps(80)
}
