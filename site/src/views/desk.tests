import test_tabs { BrowserTab, css, open_tab }
import ../playing {
  add_dish, air_at_once, backstage_check, new_game, resume, skip_the_pies_waits, text_of,
}
import ../rules/samples { commissioned, second_episode }

with test_tabs

test "the desk follows the pie from six hours down to the second" {
  tab = new_game()
  expect text_of(tab, ".checks dd") == "5:48:40 over | No copies | £48.00 to spare"
  expect text_of(tab, "#advice").contains("Click the red waits")
  skip_the_pies_waits(tab)
  expect text_of(tab, ".checks dd") == "1:50 to fill | 3 copies ready | £21.50 to spare"
  expect text_of(tab, "#advice").starts_with("We're short")
  for step in [
    "Rub in the butter", "Sear the beef", "Fill and crimp", "Pour in the ale", "Slice the onions",
  ] {
    tab.click("Slower: {step}")
  }

  expect text_of(tab, ".checks dd") == "To the second | 3 copies ready | £21.50 to spare"
  expect text_of(tab, "#advice").starts_with("That's a program")
}

test "the desk says how late and how dear a plan is" {
  tab = new_game()
  skip_the_pies_waits(tab)
  tab.click("Skip: Trim the beef")
  tab.click("Skip: Slice the onions")
  expect backstage_check(tab) == "doubtful: Done 3 min in"
  expect text_of(tab, ".checks .failing dd") == ""
  tab.click("Buy an oven")
  expect text_of(tab, ".checks .failing dd") == "£18.50 short"
  tab.click("Send an assistant home")
  expect text_of(tab, ".checks .failing dd") == "Nobody there | £6.50 short"
}

test "with no wait left to skip, the director suggests other ways to save time" {
  tab = new_game()
  skip_the_pies_waits(tab)
  add_dish(tab, "Spaghetti")
  expect text_of(tab, ".checks dd") == "3:30 over | 5 copies ready | £6.00 to spare"
  expect text_of(tab, "#advice")
    == "We're over time. Skip the duller steps, hurry some with −, or drop a dish."
}

test "the director asks for an assistant only while there are copies to make" {
  tab = new_game()
  skip_the_pies_waits(tab)
  tab.click("Send an assistant home")
  expect text_of(tab, ".checks dd") == "1:50 to fill | Nobody there | £33.50 to spare"
  expect text_of(tab, "#advice") == "Those copies won't make themselves. Hire an assistant."
  tab.click("Drop Steak and ale pie")
  expect text_of(tab, ".checks dd") == "Nothing to cook | No copies | £80.00 to spare"
  expect text_of(tab, "#advice") == "We need a menu. Add a dish or two."
}

test "a tab that slept while its plan was spoiled pays nothing, and says why" {
  tab = new_game()
  skip_the_pies_waits(tab)

  // A sleeping tab hears of no change, so this one is made in another browser.
  other = open_tab("/", browser: "other")
  other.store(:local, "series", tab.stored(:local, "series"))
  other.click("Send an assistant home")
  tab.store(:local, "series", other.stored(:local, "series"), is_heard: false)
  tab.click("Pay £58.50 and go on air")
  expect tab.is_visible("The plan has changed in another tab, so nothing was paid.")
  expect text_of(tab, ".checks .failing dd") == "Nobody there" and text_of(tab, "#cash") == "£80.00"
}

fn style_of(tab: BrowserTab, selector: Str) -> Text {
  tab.attribute(css(selector), "style") else ""
}

test "the running order is to scale, and its bars are lower for last week's dish" {
  rubbing = ".order li:nth-child(3)"
  tab = new_game()
  expect style_of(tab, ".order .slot").contains("width: 3.32")
  skip_the_pies_waits(tab)
  expect style_of(tab, rubbing).contains("width: 12.5%")
    and style_of(tab, rubbing).contains("height: 67%")
  air_at_once(tab)
  tab.click("Plan episode 2")
  add_dish(tab, "Steak and ale pie")
  expect style_of(tab, rubbing).contains("height: 56%")
}

// The checks are narrowest at 320 pixels, and just above the widths where the layout changes.
test "all four checks fit on the desk, with each line whole and clear of the next check" {
  set_time_limit(120s)
  tab = resume(
    commissioned(:pastry, [:wellington, :alaska, :tower], slot: :prime_time, cash: 200_000)
  )
  for width in [320, 561, 701, 1051, 1201] {
    tab.resize(width, 640)
    checks = tab.bounding_boxes(css(".checks > div"))
    expect checks.size == 4 and not tab.overflows_horizontally(css("html"))
    expect tab.bounding_boxes(css(".checks :is(dt, dd)")).all(line => line.height < 24.0)
    for at, check in checks {
      expect not tab.overflows_horizontally(css(".checks > :nth-child({at + 1})"))
      expect checks[..at].all(earlier => not earlier.overlaps(check))
    }
  }
}

test "the running order names each dish where it begins" {
  set_time_limit(120s)
  tab = resume(second_episode([:tarts, :omelette, :pizza], slot: :prime_time))
  tab.click("Skip: Weigh the flour")
  expect tab.texts(css(".order .begins")) == [
    "Jam tarts begins. Made earlier: weighed flour, 0:10",
    "Cheese omelette begins. Crack the eggs, 0:45",
    "Pizza begins. Peel the garlic, 1:00",
  ]
  expect text_of(tab, ".names b") == "Jam tarts | Cheese omelette | Pizza"

  // The bars slide to their new widths, so they're measured after a reload.
  tab.reload()
  for width in [1280, 320] {
    tab.resize(width, 800)
    bars = tab.bounding_boxes(css(".order .begins"))
    for at, name in tab.bounding_boxes(css(".names span")) {
      expect (name.x - bars[at].x).abs() < 1.0
    }
  }
}

test "five dishes can be told apart on a phone, even beside a very long wait" {
  set_time_limit(120s)
  var series =
    second_episode([:wellington, :lemon_pie, :pie, :macaroni, :omelette], slot: :prime_time)
  if each(false, true) { series.change_plan(:toggle(:pie, :cool_filling)) }
  tab = resume(series)
  tab.resize(320, 640)
  pictures = tab.bounding_boxes(css(".names svg"))
  expect pictures.size == 5 and not tab.overflows_horizontally(css("html"))
  for at, picture in pictures {
    expect picture.width >= 20.0 and (at == 0 or not picture.overlaps(pictures[at - 1]))
  }
}
