// What's read back from the browser's storage, and what's refused.
import json
import ./commissions { Commission }
import ./samples { commissioned, cut_pie }
import ./series { Series }

// The first release wrote these, so don't make them afresh. They follow a second episode, of jam
// tarts at teatime, with a sponsor, a new oven and a close-up.
const planning: Str = embed "first_saves/planning.json"
const on_air: Str = embed "first_saves/on_air.json"
const reviewing: Str = embed "first_saves/reviewing.json"

// That series went on to six omelettes, while dull steps could still cost more than waiting.
const finished: Str = embed "first_saves/finished.json"

// The last release without commissions took that review on to pizza and an omelette.
const third_on_air: Str = embed "first_saves/third_on_air.json"

// Going on air now puts the episode's three offers at the bottom of the deck.
fn with_offers_passed_over(saved: Str) -> Series {
  deck = [
    Commission.banquet, :pudding, :thrift, :no_waiting, :italian, :masterclass, :meringue, :pastry,
    :no_cheating, :full_table,
  ]
  json.decode<Series>(saved.replace(`"phase":`, "\"deck\":{json.encode(deck)},\"phase\":"))
}

test "a plan that the first release saved airs with the same bill and timetable, and is rated afresh" {
  var series = json.decode<Series>(planning)
  series.go_on_air()
  series.call_close_up(100)
  expect series == with_offers_passed_over(on_air)
  series.wrap()

  // Its dull steps cost more viewers then, so it now draws 2,000 more, which earns 24p.
  rerated = reviewing
    .replace(`194000,"spent":6800,"earned":6228`, `196000,"spent":6800,"earned":6252`)
    .replace(`"cash":6914`, `"cash":6938`)
  expect series == with_offers_passed_over(rerated)
}

test "an older save's review keeps its recorded rating" {
  var series = json.decode<Series>(reviewing)
  series.wrap()
  series.move_on()
  expect series.history.map(aired => aired.rating) == [153_000, 194_000] and series.cash == 6914
}

test "a series that was finished reads back with its ratings" {
  series = json.decode<Series>(finished)
  expect series.phase is :finished and series.cash == 29_048
  expect series.history.map(aired => aired.rating / 1000)
    == [153, 194, 132, 100, 100, 100, 100, 100]
}

test "a broadcast that was saved without a deck ends with its usual rating and earnings" {
  var series = json.decode<Series>(third_on_air)
  series.wrap()
  expect series.history[2].rating == 281_000 and series.history[2].earned == 8072
  expect series.cash == 9386
}

test "an older save is offered the top of the deck in its next episode to go on air" {
  var series = json.decode<Series>(each(planning, on_air, reviewing, third_on_air))
  series.wrap()
  series.move_on()
  expect series.slot() == :teatime
  expect series.commissions_offered() == [:pastry, :no_cheating, :full_table]
}

fn is_refused(saved: Str, edits: [(Str, Str)]) -> Bool {
  expect json.try_decode<Series>(saved) is not none
  var forged: Text = saved
  for (from, to) in edits {
    expect forged.contains(from)
    forged = forged.replace(from, to)
  }

  json.try_decode<Series>(forged) is none
}

fn saved_on_air(take series: Series) -> Text {
  series.go_on_air()
  json.encode(series)
}

// Changes what the cut pie cost, and keeps the books in balance.
fn is_refused_at(paid: Int, edits: [(Str, Str)] = []) -> Bool {
  (payment, cash) = ("\"paid\":{paid}", "\"cash\":{8000 - paid}")
  is_refused(
    saved_on_air(cut_pie()),
    edits + [(`"paid":5850`, payment[..]), (`"cash":2150`, cash[..])],
  )
}

test "a broadcast is read back only if it paid just what its bill comes to" {
  expect [0, 5849, 5850, 5851].map(paid => is_refused_at(paid)) == [true, true, false, true]
}

test "a bill can't be cut down to match what was paid" {
  expect is_refused_at(5850 - 1800, edits: [(`"needed":1500`, `"needed":500`)])
  expect is_refused_at(5850 - 1200, edits: [(`"assistants":1`, `"assistants":0`)])
  expect is_refused_at(5850 - 2700, edits: [
    (`{"ingredient":"beef","needed":1500,"in_larder":0},`, ""),
  ])
}

test "the first episode can't have had leftovers, or a second oven" {
  expect is_refused_at(5850 - 150, edits: [
    (`900,"in_larder":0`, `900,"in_larder":400`),
    (`["flour",100],`, ""),
  ])
  expect is_refused(saved_on_air(cut_pie()), [
    (`"ovens":1`, `"ovens":2`),
    (`_owned":1`, `_owned":2`),
  ])
  expect is_refused(json.encode(Series()), [(`"ovens":1`, `"ovens":2`)])
  expect is_refused(json.encode(Series()), [(`"larder":[]`, `"larder":[["flour",1]]`)])
}

test "a larder can't hold a whole pack, or anything that doesn't keep" {
  expect not is_refused(planning, [(`["flour",100]`, `["flour",499]`)])
  expect is_refused(planning, [(`["flour",100]`, `["flour",500]`)])
  expect is_refused(planning, [(`["flour",100]`, `["beef",100]`)])
}

test "the larder and the ovens are what the broadcast's bill left" {
  saved = each(on_air, reviewing)
  expect is_refused(saved, [(`["jam",200]`, `["jam",201]`)])
  expect is_refused(saved, [(`"ovens":2,"larder"`, `"ovens":3,"larder"`)])
}

test "an episode can't be refunded in its review" {
  expect is_refused(reviewing, [(`"spent":6800`, `"spent":0`), (`"cash":6914`, `"cash":13714`)])
}

test "a save can't have taken a commission that isn't on offer" {
  saved = json.encode(commissioned(:thrift, [:omelette]))
  expect not is_refused(saved, [(`"taken":"thrift"`, `"taken":"pastry"`)])
  expect is_refused(saved, [(`"taken":"thrift"`, `"taken":"masterclass"`)])
}

test "a saved broadcast's commission has had its terms met, and has left the deck" {
  saved = saved_on_air(commissioned(:pudding, [:crumble, :tarts]))
  expect is_refused(saved, [(`"deck":[`, `"deck":["pudding",`)])

  // These two have the same advance.
  expect is_refused(saved, [
    (`"no_waiting"`, `"pudding"`),
    (`"commission":"pudding"`, `"commission":"no_waiting"`),
  ])
}
