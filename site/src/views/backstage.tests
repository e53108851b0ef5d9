import test_tabs { css, open_tab, role }
import ../playing { new_game, resume, skip_the_pies_waits, text_of }
import ../rules/course { Course }
import ../rules/dishes { Dish }
import ../rules/samples { second_episode }
import ../rules/series { Series }
import ../rules/steps { Step }
import ../rules/timetable { Ovens }

with test_tabs

test "each skip puts a copy under the counter, and on the timetable" {
  tab = new_game()
  expect tab.count(css(".job")) == 0
  tab.click("Skip: Chill the pastry")
  expect text_of(tab, ".shelf li") == "Copy 1: chilled pastry"

  // It goes in after 45 minutes' work, for 90 of the 480.
  chilling = tab.attribute(css(".side-job"), "style") else ""
  expect chilling.contains("left: 9.375%") and chilling.contains("width: 18.75%")
  expect tab.attribute(css(".side-job"), "aria-label") == "Chill the pastry for copy 1: 1 h 30 min"
  expect tab.count(css(".hands-job")) == 2 and tab.count(css(".oven-job")) == 0
}

test "with no assistant, no copy is ready" {
  tab = new_game()
  skip_the_pies_waits(tab)
  expect text_of(tab, ".shelf li")
    == "Copy 1: chilled pastry | Copy 2: pie filling | Copy 3: baked pie"
  tab.click("Send an assistant home")
  expect tab.count(css(".shelf .late")) == 3 and tab.is_disabled("Send an assistant home")
}

test "a second oven rescues a copy that's cutting it fine, and only a new oven can be canceled" {
  tab = new_game()
  skip_the_pies_waits(tab)
  tab.click("Skip: Trim the beef")
  tab.click("Skip: Slice the onions")

  // It takes 102½ minutes of work, two braises of 135, and 110 to cool.
  expect text_of(tab, ".shelf li:has(strong)") == "Copy 4: pie filling (cutting it fine)"
  expect tab.attribute(css(".job.in-grace"), "aria-label")
    == "Cool the filling for copy 4: 1 h 50 min (cutting it fine)"
  expect tab.is_disabled("Cancel an oven")
  tab.click("Buy an oven")
  expect tab.count(css(".late, .in-grace, .shelf strong")) == 0 and tab.is_visible("Oven 2")
  tab.click("Cancel an oven")
  expect tab.is_visible("1 oven")
}

test "the keys can find out what each job on the timetable is" {
  tab = new_game()
  tab.click("Skip: Chill the pastry")
  tab.press_in("Buy an oven", "tab")
  tab.press("right")
  expect tab.texts(role(:tooltip)) == ["Weigh the flour for copy 1: 15 min"]
  tab.press("right")
  expect tab.texts(role(:tooltip)) == ["Rub in the butter for copy 1: 30 min"]
  tab.press("tab")
  tab.press("right")
  expect tab.texts(role(:tooltip)) == ["Chill the pastry for copy 1: 1 h 30 min"]
}

// Skips this step, shows those that it needs, and so on up the recipe, which takes the most copies.
fn every_other_step(last: Step) -> List<Step> {
  [last] + last.needs.flat_map(input => input.needs).flat_map(every_other_step)
}

// A plan for these dishes that skips just these steps.
fn cut_to(menu: [(Dish, List<Step>)], ovens: Ovens) -> Series {
  var series =
    second_episode(menu.map(((dish, _)) => dish), slot: :prime_time, ovens: ovens, assistants: 3)
  for (dish, skips) in menu {
    for step in dish.steps() {
      if Course.without_long_waits(dish).shows(step) == skips.has(step) {
        series.change_plan(:toggle(dish, step))
      }
    }
  }

  series
}

test "however late a plan is, “On air” is at its line and clear of the hours" {
  set_time_limit(120s)
  (dishes, count) = ([Dish.pie, :lemon_pie, :lasagne, :wellington, :alaska], each(1, 2, 5))
  var series = cut_to(dishes[..count].map(dish => (dish, every_other_step(dish.last))), 1)
  series.change_plan(:set_assistants(1))
  air_time = 28_800.0 / F64(max(series.draft().timetable.finish(), 28_800))
  tab = resume(series)
  for width in [320, 601, 901, 1280] {
    tab.resize(width, 800)
    (label, chart) = (tab.bounding_box(css(".hours strong")), tab.bounding_box(css(".hours")))
    expect (label.x + label.width - chart.x - chart.width * air_time).abs() < 1.0
    expect tab.bounding_boxes(css(".hours span, .lane")).all(other => not other.overlaps(label))
  }
}

// `stet profile site/src/views/backstage.tests --only planned` times these two in Chromium.
test "five dishes and 31 copies can be planned in the biggest kitchen" {
  set_time_limit(120s)
  dishes = [Dish.pie, :lemon_pie, :lasagne, :wellington, :alaska]
  tab = resume(cut_to(dishes.map(dish => (dish, every_other_step(dish.last))), 4))
  tab.click("Hire an assistant")
  expect tab.count(css(".shelf li")) == 31
}

test "the slowest menu to schedule that a random search found can be planned" {
  set_time_limit(120s)
  menu: List<(Dish, List<Step>)> = [
    (:pizza, [:peel_garlic, :reduce_sauce, :knead_dough, :spin_dough]),
    (:trifle, [:line_tin, :bake_sponge, :soak_sponge, :split_vanilla, :layer_trifle, :pipe_cream]),
    (
      :wellington,
      [:weigh_flour, :rub_pastry, :roll_pastry, :sear_fillet, :wrap_fillet, :cut_lattice],
    ),
    (:tower, [:beat_choux, :whisk_yolks, :thicken_custard, :swirl_caramel]),
    (:pie, [:weigh_flour, :chill_pastry, :slice_onions, :pour_ale, :bake_pie]),
  ]
  tab = resume(cut_to(menu, 2))
  tab.click("Hire an assistant")
  expect tab.count(css(".shelf li")) == 18
}
