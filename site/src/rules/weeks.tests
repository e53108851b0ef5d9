// The series that the tests of commissions begin from.
import json
import ./commissions { Commission }
import ./dishes { Dish }
import ./series { Aired, Series, starting_cash }
import ./slots { Slot }

// A plan for episode 2, after an omelette that just earned this slot. The save is an older one.
pub fn second_week(dishes: [Dish], slot: Slot = :teatime, cash: u32 = 50_000) -> Series {
  omelette = Aired {
    slot: :lunchtime,
    dishes: [:omelette],
    copies: 0,
    rating: slot.earned_at,
    spent: starting_cash,
    earned: cash,
  }

  saved = json.fill(
    `{"cash":?,"ovens":1,"larder":[],"history":[?],"plan":{},"phase":"planning"}`,
    cash,
    omelette,
  )
  var series = json.decode<Series>(saved)
  for dish in dishes { series.change_plan(:add(dish)) }
  series
}

// The same series, with these commissions moved to the top of its deck.
pub fn with_on_top(series: Series, top: [Commission]) -> Series {
  deck = top + series.deck.filter(it => not top.has(it))
  json.decode<Series>(json.encode(series).replace(json.encode(series.deck), json.encode(deck)))
}

// A plan for episode 2 that has taken this commission.
pub fn commissioned(
  commission: Commission,
  dishes: [Dish],
  slot: Slot = :teatime,
  cash: u32 = 50_000,
) -> Series {
  var series = with_on_top(second_week(dishes, slot: slot, cash: cash), [commission])
  series.take_commission(commission)
  expect series.taken == commission
  series
}
