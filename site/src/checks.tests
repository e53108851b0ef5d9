import json
import random
import ./rules/commissions { Commission }
import ./rules/dishes { Dish }
import ./rules/samples { commissioned, second_episode }
import ./rules/series { Series, episodes_in_series, starting_cash }
import ./rules/slots { Slot }
import ./rules/sponsors { Sponsor }

fn clear_menu(edit series: Series) {
  for dish in Dish.all { series.change_plan(:remove(dish)) }
}

fn plan_at_random(edit series: Series, seed: u64) {
  var rng = random.new(seed)
  clear_menu(edit series)
  for _ in 0..4 { series.change_plan(:add(Dish.all[rng.below(Dish.all.size)])) }
  for course in copy series.plan.menu {
    for step in course.dish.steps() {
      if rng.below(8) == 0 { series.change_plan(:toggle(course.dish, step)) }
    }
  }

  series.change_plan(:set_ovens(1 + rng.below(3)))
  series.change_plan(:set_assistants(rng.below(4)))
  series.sign(Sponsor.all[rng.below(Sponsor.all.size)])
  series.take_commission(series.commissions_offered().get(rng.below(6)))
}

fn checks_on(series: Series) -> List<Check> {
  checks(series.draft(), series.budget(), series.taken)
}

fn try_to_air(edit series: Series) -> Bool {
  series.go_on_air() catch _ { return false }
  true
}

test "all series long, a plan airs just when its checks pass, and an omelette can" (seed: u32) {
  set_time_limit(120s)
  slot = each(Slot.all)

  // Random plans seldom earn a promotion, so this begins after a first episode that did.
  var series = second_episode([], slot: slot, cash: starting_cash)
  for week in 1..episodes_in_series {
    plan_at_random(edit series, u64(Int(seed) * episodes_in_series + week))
    passes = checks_on(series).all(check => check.status != :failing)
    has_aired = try_to_air(edit series)
    expect has_aired == passes
    if not has_aired {
      series.take_commission(none)
      clear_menu(edit series)
      series.change_plan(:add(:omelette))
      for step in copy series.plan.menu[0].skipped { series.change_plan(:toggle(:omelette, step)) }
      series.change_plan(:set_ovens(series.ovens))
      series.change_plan(:set_assistants(0))
      series.go_on_air()
    }

    expect json.decode<Series>(json.encode(series)) == series
    series.wrap()
    expect json.decode<Series>(json.encode(series)) == series
    series.move_on()
    expect Int(series.slot()) >= Int(slot)
  }

  expect series.phase is :finished
}

fn told(commission: Commission, dishes: [Dish]) -> Text {
  advice(checks_on(commissioned(commission, dishes, slot: :prime_time)))
}

test "the director says what's wrong with any terms, before anything else" {
  marked = "Add those that the cookbook marks, or give it back."
  expect told(:pastry, [:pie, :pizza])
    == "Pastry week needs two dishes with shortcrust, and we have 1. {marked}"
  expect told(:italian, [])
    == "Italian week needs two dishes with tomato sauce, and we have 0. {marked}"
  expect told(:meringue, [:souffle])
    == "Meringue week needs two dishes with meringue, and we have 1. {marked}"
  expect told(:pudding, [:pancakes]) == "Pudding week needs two puddings, and we have 1. {marked}"
  expect told(:pudding, [:pancakes, :crumble, :omelette])
    == "Pudding week allows only puddings, and Cheese omelette isn't one. Drop that dish, or give it back."
  expect told(:banquet, [:alaska])
    == "The banquet has no Beef Wellington and no Croquembouche. Add what's missing, or give it back."
  expect told(:no_cheating, [:tarts])
    == "No cheating allows no more copies than dishes, and we have 2 to 1. Make fewer skips, or give it back."
  expect told(:full_table, [:tarts, :pie])
    == "Full table needs 5 dishes, and we have 2. Fill the menu, or give it back."
  expect told(:thrift, [:wellington])
    .starts_with("Thrift week allows a bill of £100.00, and ours is £")
  expect told(:no_waiting, [:omelette])
    == "Not a moment wasted allows no waiting, and “Let it set” is a wait. Skip that step, or give it back."
  expect told(:no_waiting, [])
    == "Not a moment wasted allows no padding, and we have 24:20 to fill. Fill every second, or give it back."
}
