import test_tabs { BoundingBox, css, open_tab }
import ../playing { new_game, resume, skip_the_pies_waits, text_of }
import ../rules/dishes { Dish }
import ../rules/samples { second_episode }

with test_tabs

test "the running order follows the cuts, with a reveal for each skip" {
  tab = new_game()
  expect tab.texts(css(".order li")).has("Braise slowly, 1:30:00")
  skip_the_pies_waits(tab)
  expect tab.texts(css(".order li")) == [
    "Opening titles, 0:20",
    "Steak and ale pie begins. Weigh the flour, 0:45",
    "Rub in the butter, 1:30",
    "Made earlier: chilled pastry, 0:10",
    "Roll it out, 1:00",
    "Trim the beef, 1:00",
    "Sear the beef, 1:15",
    "Slice the onions, 0:45",
    "Pour in the ale, 0:45",
    "Made earlier: pie filling, 0:10",
    "Fill and crimp, 1:15",
    "Made earlier: baked pie, 0:10",
    "Served: Steak and ale pie, 0:45",
    "Filling time, 1:50",
    "Credits, 0:20",
  ]
  expect text_of(tab, "#about-chill_pastry") == "Copy 1: chilled pastry, £2.70"
  expect text_of(tab, "#about-braise_beef") == "Done backstage"
}

test "a skipped step can be put back, and viewers count what they saw" {
  tab = new_game()
  tab.click("Skip: Trim the beef")
  expect text_of(tab, "#seen") == "Viewers saw 87% of the work"
  tab.click("Skip: Trim the beef")
  expect text_of(tab, "#seen") == "Viewers saw 100% of the work"
}

test "a step can be rushed or lingered over, by a third" {
  tab = new_game()
  tab.click("Quicker: Roll it out")
  expect tab.texts(css(".order li")).has("Roll it out, 0:40")
    and tab.is_disabled("Quicker: Roll it out")
  tab.click("Slower: Roll it out")
  tab.click("Slower: Roll it out")
  expect tab.texts(css(".order li")).has("Roll it out, 1:20")
    and tab.is_disabled("Slower: Roll it out")
}

fn is_inside(inner: BoundingBox, outer: BoundingBox) -> Bool {
  outer.x <= inner.x
    and inner.x + inner.width <= outer.x + outer.width
    and outer.y <= inner.y
    and inner.y + inner.height <= outer.y + outer.height
}

test "the lemon pie's − stays in its card on a screen 320 pixels wide" {
  set_time_limit(120s)
  tab = resume(second_episode([:lemon_pie], slot: :prime_time))
  tab.resize(320, 640)
  expect is_inside(
    tab.bounding_box("Quicker: Stir the curd"),
    tab.bounding_box(css("#step-stir_curd")),
  )
}

// The cards are narrowest at 320 pixels, and just above the widths where the layout changes.
test "in every recipe, each part of a pace is inside its card, and clear of the others" {
  set_time_limit(5m)
  dish = each(Dish.all)
  steps = dish.steps().filter(step => not step.is_wait())
  var series = second_episode([dish], slot: :prime_time)

  // "lingering" is the widest thing that goes between the buttons.
  for step in steps { series.change_plan(:set_pace(dish, step, :lingering)) }
  tab = resume(series)
  for width in [320, 360, 601, 901] {
    tab.resize(width, 640)
    cards = tab.bounding_boxes(css(".step:has(.pace)"))
    parts = tab.bounding_boxes(css(".pace button, .pace small"))
    expect cards.size == steps.size and parts.size == 3 * steps.size
    for at, part in parts {
      expect is_inside(part, cards[at / 3])
      expect at % 3 == 0 or not part.overlaps(parts[at - 1])
    }
  }
}
