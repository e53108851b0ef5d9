import json
import random
import ./rules/dishes { Dish }
import ./rules/series { Series, episodes_in_series }
import ./rules/slots { Slot }
import ./rules/sponsors { Sponsor }

// Random plans seldom earn a promotion, so this begins after a first episode that did.
fn promoted_to(slot: Slot) -> Series {
  record = `{"slot":"lunchtime","dishes":[],"copies":0,"rating":RATING,"spent":0,"earned":0}`
  history = "\"history\":[{record.replace("RATING", "{slot.earned_at}")}]"
  json.decode<Series>(json.encode(Series()).replace(`"history":[]`, history))
}

fn clear_menu(edit series: Series) {
  for dish in Dish.all { series.change_plan(:remove(dish)) }
}

fn plan_at_random(edit series: Series, seed: u64) {
  var rng = random.new(seed)
  clear_menu(edit series)
  for _ in 0..4 { series.change_plan(:add(Dish.all[rng.below(Dish.all.size)])) }
  for course in copy series.plan.menu {
    for step in course.dish.steps() {
      if rng.below(8) == 0 { series.change_plan(:toggle(course.dish, step)) }
    }
  }

  series.change_plan(:set_ovens(1 + rng.below(3)))
  series.change_plan(:set_assistants(rng.below(4)))
  series.sign(Sponsor.all[rng.below(Sponsor.all.size)])
}

fn try_to_air(edit series: Series) -> Bool {
  series.go_on_air() catch _ { return false }
  true
}

test "all series long, a plan airs just when its checks pass, and an omelette can" (seed: u32) {
  set_time_limit(120s)
  slot = each(Slot.all)
  var series = promoted_to(slot)
  for week in 1..episodes_in_series {
    plan_at_random(edit series, u64(Int(seed) * episodes_in_series + week))
    passes = checks(series.draft(), series.cash).all(check => check.standing != :failing)
    has_aired = try_to_air(edit series)
    expect has_aired == passes
    if not has_aired {
      clear_menu(edit series)
      series.change_plan(:add(:omelette))
      for step in copy series.plan.menu[0].skipped { series.change_plan(:toggle(:omelette, step)) }
      series.change_plan(:set_ovens(series.ovens))
      series.change_plan(:set_assistants(0))
      series.go_on_air()
    }

    expect json.decode<Series>(json.encode(series)) == series
    series.wrap()
    expect json.decode<Series>(json.encode(series)) == series
    series.move_on()
    expect Int(series.slot()) >= Int(slot)
  }

  expect series.phase is :finished
}
