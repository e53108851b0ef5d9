// The kitchens, menus and series that tests begin from.
import json
import ./aired { Aired }
import ./commissions { Commission, advance_for }
import ./course { Course }
import ./dishes { Dish }
import ./series { Phase, Series, starting_cash }
import ./slots { Slot }
import ./timetable { Assistants, Kitchen, Ovens }

pub const small_kitchen = Kitchen { ovens: 1, assistants: 1 }

// These dishes, each with its default cuts.
pub fn menu_of(dishes: [Dish]) -> List<Course> { dishes.map(Course.without_long_waits) }

// The plan for episode 1, with the pie's four waits skipped.
pub fn cut_pie() -> Series {
  var series = Series()
  for step in Dish.pie.steps() {
    if step.is_wait() { series.change_plan(:toggle(:pie, step)) }
  }

  series
}

// A series that has aired these episodes, and has one oven, a bare larder and an empty menu. Its
// deck has the commissions that they didn't take, unshuffled.
pub fn series_after(history: List<Aired>, phase: Phase = :planning) -> Series {
  profit = history.sum(aired => Int(aired.earned) + advance_for(aired.commission) - aired.spent)
  deck = Commission.all.filter(it => history.all(aired => aired.commission != it))
  json.decode<Series>(
    json.fill(
      `{"cash":?,"ovens":1,"larder":[],"history":?,"plan":{},"deck":?,"phase":?}`,
      starting_cash + profit,
      history,
      deck,
      phase,
    )
  )
}

// A plan for episode 2, after an omelette that just earned this slot.
pub fn second_episode(
  dishes: [Dish],
  slot: Slot = :teatime,
  cash: u32 = 50_000,
  ovens: Ovens = 1,
  assistants: Assistants = 1,
) -> Series {
  omelette = Aired {
    slot: :lunchtime,
    dishes: [:omelette],
    copies: 0,
    rating: slot.earned_at,
    spent: starting_cash,
    earned: cash,
  }

  var series = series_after([omelette])
  for dish in dishes { series.change_plan(:add(dish)) }
  series.change_plan(:set_ovens(ovens))
  series.change_plan(:set_assistants(assistants))
  series
}

// The same series, with these commissions moved to the top of its deck.
pub fn with_on_top(series: Series, top: [Commission]) -> Series {
  deck = top + series.deck.filter(it => not top.has(it))
  json.decode<Series>(json.encode(series).replace(json.encode(series.deck), json.encode(deck)))
}

// A plan for episode 2 that has taken this commission.
pub fn commissioned(
  commission: Commission,
  dishes: [Dish],
  slot: Slot = :teatime,
  cash: u32 = 50_000,
) -> Series {
  var series = with_on_top(second_episode(dishes, slot: slot, cash: cash), [commission])
  series.take_commission(commission)
  expect series.taken == commission
  series
}
