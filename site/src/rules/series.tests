import random
import ./course { Pace }
import ./samples { commissioned, cut_pie, second_episode, with_on_top }
import ./timetable { Kitchen }

test "an episode is paid for once, and paid out once" {
  var series = cut_pie()
  series.go_on_air()
  expect series.cash == 8000 - 5850
  expect series.go_on_air() fails Refusal.not_planning
  series.wrap()
  series.wrap()
  [aired] = series.history else panic("one episode has aired")
  expect aired.dishes == [:pie] and aired.copies == 3 and aired.spent == 5850
  expect series.cash == 2150 + 3500 + 147 * 12
}

test "a plan that costs more than there is can't air" {
  var series = cut_pie()
  series.change_plan(:set_ovens(2))
  expect series.go_on_air() fails Refusal.too_dear
}

test "an oven is bought once, and is there for later episodes" {
  var series = Series()
  for change in [Change.remove(:pie), Change.add(:omelette), Change.set_ovens(2)] {
    series.change_plan(change)
  }

  expect series.draft().bill.new_ovens() == 4000
  series.go_on_air()
  series.wrap()
  series.move_on()
  expect series.plan.kitchen.ovens == 2 and series.draft().bill.new_ovens() == 0
  expect series.stale() == [:omelette]
}

test "close-ups can't overlap, and there are three" {
  var series = cut_pie()
  series.go_on_air()
  for second in [720, 10, 34, 5, 35, 100, 200] { series.call_close_up(second) }
  expect series.phase is :on_air(broadcast) and broadcast.close_ups == [10, 35, 100]
}

test "a menu has each dish once, and no more than its slot allows" {
  var series = Series()
  series.change_plan(:add(:wellington))
  for dish in Dish.all { series.change_plan(:add(dish)) }
  series.change_plan(:move(:pie, 1))
  expect series.plan.menu.map(course => course.dish) == [:omelette, :pie, :tarts]
}

test "the fee alone pays for an omelette, so a series can always be finished" {
  var series = Series()
  for _ in 0..episodes_in_series {
    for change in [Change.remove(:pie), Change.add(:omelette), Change.set_assistants(0)] {
      series.change_plan(change)
    }

    expect series.draft().bill.total() <= channel_fee
    series.go_on_air()
    series.wrap()
    series.move_on()
  }

  expect series.phase is :finished
}

test "a plan airs just when its draft says so, at the draft's price" (changes: List<Change>) {
  var series = cut_pie()
  for change in changes { series.change_plan(change) }
  draft = series.draft()
  looks_fine = not series.plan.menu.is_empty()
    and draft.spare_seconds() >= 0
    and draft.readiness != :late
    and draft.bill.total() <= 8000
  series.go_on_air() catch _ {
    expect not looks_fine
    return
  }

  expect looks_fine and series.cash == 8000 - draft.bill.total()
  expect json.try_decode<Series>(json.encode(series)) == series
}

test "a sponsor can be signed only once it has made an offer, and its money reaches the tin" {
  var series = cut_pie()
  series.sign(:dairy)
  expect series.sponsor is none
  series.go_on_air()
  series.wrap()
  series.move_on()
  series.change_plan(:add(:omelette))
  var sponsored = copy series
  sponsored.sign(:dairy)
  series.go_on_air()
  sponsored.go_on_air()
  series.wrap()
  sponsored.wrap()
  expect sponsored.cash == series.cash + 800
}

fn pie_rating(close_ups: [Size]) -> Int {
  var series = cut_pie()
  series.go_on_air()
  for second in close_ups { series.call_close_up(second) }
  series.wrap()
  series.best_rating()
}

test "close-ups on the best steps raise the rating, and on the worst they lower it" {
  expect pie_rating([]) == 147_000
  expect pie_rating([285, 405, 460]) == 157_000
  expect pie_rating([20, 225, 590]) == 140_000
}

fn air(edit series: Series, close_ups: [Size] = []) {
  series.go_on_air()
  for second in close_ups { series.call_close_up(second) }
  series.wrap()
  series.move_on()
}

test "a flop after a hit loses neither the slot, the offer nor the sponsor" {
  var series = cut_pie()
  air(edit series, close_ups: [285, 405, 460])
  expect series.slot() == :teatime and series.new_sponsors() == [:dairy]
  series.sign(:dairy)
  series.change_plan(:add(:omelette))
  for step in Dish.omelette.steps() { series.change_plan(:toggle(:omelette, step)) }
  air(edit series)
  expect series.history[1].rating < Sponsor.dairy.earned_at
  expect series.slot() == :teatime and series.sponsor == Sponsor.dairy
  expect Sponsor.all.filter(it => series.has_offer_from(it)) == [:dairy]
  expect series.new_sponsors().is_empty()
}

test "leftovers are used up, and then bought again" {
  var series = cut_pie(), larders = List<Text>()
  for _ in 0..5 {
    air(edit series)
    larders.push(series.larder.map((it, amount) => "{it.name} {amount}").join(", "))
    series.change_plan(:add(:omelette))
  }

  // An omelette takes 25 g of butter and 150 g of cheese, and its spare eggs don't keep.
  expect larders == [
    "flour 100, butter 50",
    "flour 100, butter 25, cheese 50",
    "flour 100, cheese 100",
    "flour 100, butter 225, cheese 150",
    "flour 100, butter 200",
  ]
  expect series.history.map(aired => aired.spent) == [5850, 1900, 1900, 2200, 1450]
}

test "an oven that's left idle for an episode is still owned" {
  var series = Series()
  series.change_plan(:remove(:pie))
  for ovens in [2, 1] {
    series.change_plan(:add(:omelette))
    series.change_plan(:set_ovens(ovens))
    air(edit series)
    expect series.ovens == 2 and series.plan.kitchen.ovens == 2
  }
}

test "what airs is the plan, with its order, cuts, paces and kitchen" {
  var series = Series()
  changes: List<Change> = [
    :remove(:pie),
    :add(:omelette),
    :add(:tarts),
    :move(:tarts, 0),
    :toggle(:tarts, :rub_pastry),
    :set_pace(:tarts, :spoon_jam, :lingering),
    :set_pace(:omelette, :grate_cheese, :rushed),
    :set_assistants(2),
  ]
  for change in changes { series.change_plan(change) }
  series.go_on_air()
  :on_air(broadcast) = series.phase else panic("it's on air")
  expect broadcast.episode.timetable.kitchen == Kitchen { ovens: 1, assistants: 2 }
  expect broadcast.episode.rundown.scenes == [
    :titles,
    :cook(:tarts, :weigh_flour, :steady),
    :reveal(:tarts, :chill_pastry),
    :cook(:tarts, :roll_pastry, :steady),
    :cook(:tarts, :stamp_rounds, :steady),
    :cook(:tarts, :spoon_jam, :lingering),
    :reveal(:tarts, :bake_tarts),
    :serve(:tarts),
    :cook(:omelette, :crack_eggs, :steady),
    :cook(:omelette, :grate_cheese, :rushed),
    :cook(:omelette, :swirl_eggs, :steady),
    :cook(:omelette, :set_omelette, :steady),
    :cook(:omelette, :fold_omelette, :steady),
    :serve(:omelette),
    :padding(120),
    :credits,
  ]
}

// The titles end at second 20, and a minute of peeling garlic follows.
fn spaghetti_aired(close_ups: [Size]) -> (List<Size>, Int) {
  var series = Series()
  for change in [Change.remove(:pie), Change.add(:spaghetti)] { series.change_plan(change) }
  series.go_on_air()
  for second in close_ups { series.call_close_up(second) }
  series.wrap()
  :reviewing(broadcast) = series.phase else panic("it has aired")
  (broadcast.audience(), series.best_rating())
}

test "a minute of peeling garlic loses no more viewers than a minute's wait" {
  (curve, average) = spaghetti_aired([])
  expect [curve[20], curve[21], curve[80]] == [100_000, 99_500, 74_000] and average == 105_000
}

test "a close-up of the garlic loses no more than a close-up of a wait" {
  (curve, average) = spaghetti_aired([20])
  expect [curve[21], curve[45]] == [99_000, 77_772] and average == 103_000
}

// The first slot has room for three of these four dishes, and two of them share a pastry.
type Pick = Int where 0 <= it < 4

type Move =
  | add(Pick)
  | drop(Pick)
  | cut(Pick, Pick)
  | pace(Pick, Pick, Pace)
  | reload
  | next_episode

// The model has the order of the menu, and all that's been done to each dish in this episode.
test "a dish keeps its cuts and paces all episode, on the menu or off" (moves: List<Move>) {
  set_time_limit(120s)
  var series = Series(), order: List<Dish> = [:pie]
  var work = Dish.all.map(Course.without_long_waits)
  work[0].skipped = []
  for move in moves {
    match move {
      :add(at) => {
        series.change_plan(:add(Dish.all[at]))
        if order.size < 3 and not order.has(Dish.all[at]) { order.push(Dish.all[at]) }
      }
      :drop(at) => {
        series.change_plan(:remove(Dish.all[at]))
        order.retain(dish => dish != Dish.all[at])
      }
      :cut(at, place) => {
        (dish, step) = (Dish.all[at], Dish.all[at].steps()[place])
        series.change_plan(:toggle(dish, step))
        if order.has(dish) { work[at].toggle(step) }
      }
      :pace(at, place, pace) => {
        (dish, step) = (Dish.all[at], Dish.all[at].steps()[place])
        series.change_plan(:set_pace(dish, step, pace))
        if order.has(dish) { work[at].paces[step] = pace }
      }
      :reload => series = json.decode<Series>(json.encode(series))
      :next_episode => {
        air(edit series) catch _ { continue }
        if series.phase is :finished { return }
        order = []
        work = Dish.all.map(Course.without_long_waits)
      }
    }

    menu = order.map(dish => work[Int(dish)])
    expect series.plan.menu == menu
    expect series.draft() == Draft(menu, series.slot(), series.plan.kitchen, series.larder, 1)
  }
}

test "the first episode has no offers, and doesn't move the deck" {
  var series = cut_pie()
  expect series.commissions_offered().is_empty()
  air(edit series)
  expect series.commissions_offered() == [:pastry, :no_cheating, :full_table]
}

test "it's the offers of the slot that aired that go to the bottom, and not those of a new slot" {
  var series = cut_pie()
  for _ in 0..2 {
    air(edit series)
    series.change_plan(:add(if series.history.size == 1 { :omelette } else { :pie }))
  }

  expect series.commissions_offered() == [:thrift, :no_waiting, :masterclass]
  air(edit series, close_ups: [285, 405, 460])
  expect series.slot() == :teatime
  expect series.commissions_offered() == [:pudding, :italian, :pastry]
}

test "only an offer can be taken, and it can be swapped or given back for nothing" {
  var series = second_episode([:omelette])
  before = copy series
  series.take_commission(:thrift)
  expect series.taken is none
  series.take_commission(:pastry)
  series.take_commission(:no_cheating)
  series.take_commission(:banquet)
  expect series.taken == Commission.no_cheating and series.cash == before.cash
  series.take_commission(none)
  expect series == before
}

test "an advance is paid once, on going on air, and can pay for that episode" {
  var series = commissioned(:thrift, [:crumble, :tarts], cash: 4500)
  series.go_on_air()
  expect series.cash == 0 and series.taken is none
  series.take_commission(:pastry)
  expect series.go_on_air() fails Refusal.not_planning
  series.wrap()
  expect series.cash == 7076 and series.history[1].spent == 6000
  series.move_on()
  expect series.taken is none and not series.deck.has(:thrift)
}

test "a plan can't air if it's a penny more than the cash and the advance" {
  var series = commissioned(:thrift, [:crumble, :tarts], cash: 4499)
  expect series.go_on_air() fails Refusal.too_dear
}

test "a plan that doesn't meet its terms can air only once the commission is given back" {
  var series = commissioned(:thrift, [:crumble, :tarts])
  series.change_plan(each(Change.set_assistants(2), Change.set_ovens(2)))
  expect series.go_on_air() fails Refusal.terms_not_met
  series.take_commission(none)
  bill = series.draft().bill.total()
  series.go_on_air()
  expect series.cash == 50_000 - bill and series.deck.has(:thrift)
}

fn thrift_week_with(changes: [Change]) -> Series {
  var series = commissioned(:thrift, [:crumble, :tarts], cash: 4500)
  for change in changes { series.change_plan(change) }
  air(edit series)
  series
}

test "a rating that just reaches its target wins a rosette" {
  series = thrift_week_with([:set_pace(:crumble, :rub_crumble, :lingering)])
  expect series.history[1].rating == 297_000 and series.history[1].has_rosette()
  expect series.is_trailed()
}

test "a rating that's short wins no rosette, and keeps the advance" {
  series = thrift_week_with([:set_pace(:crumble, :split_vanilla, :rushed)])
  expect series.history[1].rating == 296_000 and not series.history[1].has_rosette()
  expect not series.is_trailed() and series.cash == 3500 + 296 * 12
}

fn air_pizza_and_spaghetti(edit series: Series) -> Aired {
  for dish in [Dish.pizza, :spaghetti] { series.change_plan(:add(dish)) }
  air(edit series)
  series.history[2]
}

test "the one episode after a rosette is trailed, and its rating counts as usual" {
  var trailed = thrift_week_with([]), untrailed = second_episode([:crumble, :tarts])
  air(edit untrailed)
  expect untrailed.history[1].rating == 298_000 and not untrailed.history[1].has_rosette()
  expect air_pizza_and_spaghetti(edit untrailed).rating == 293_000
  expect air_pizza_and_spaghetti(edit trailed).rating == 322_000
  expect untrailed.slot() == :teatime and trailed.slot() == :evening
  expect not trailed.is_trailed()
}

// Tries menus at random, until one can air with the commission that's been taken. Most have their
// waits and dull steps cut, so that some win rosettes.
fn try_to_meet_terms(edit series: Series, edit rng: random.Rng) -> Bool {
  for _ in 0..12 {
    var attempt = copy series
    for dish in rng.sample(Dish.all, 2 + rng.below(8)) { attempt.change_plan(:add(dish)) }
    cut_below = [0, 2, 3, 3][rng.below(4)]
    for course in copy attempt.plan.menu {
      for step in course.dish.steps() {
        if course.shows(step) and step.stars < cut_below {
          attempt.change_plan(:toggle(course.dish, step))
        }
      }
    }

    attempt.change_plan(:set_assistants(1 + rng.below(4)))
    attempt.change_plan(:set_ovens(1 + rng.below(3)))
    attempt.go_on_air() catch _ { continue }
    series = attempt
    return true
  }

  false
}

// The model deals the cards by hand, and keeps its own tin.
test "a whole series of commissions agrees with a plain model" (seed: u32, first: Slot) {
  set_time_limit(120s)
  var rng = random.new(seed), deck = shuffled(seed), tin = 500_000, is_trailed = false
  var series = with_on_top(second_episode([], slot: first, cash: 500_000), deck)
  while series.phase is :planning {
    slot = series.slot()
    var hand = List<Commission>(), rest = List<Commission>()
    for card in deck {
      if hand.size < 3 and Int(card.slot) <= Int(slot) { hand.push(card) } else { rest.push(card) }
    }

    expect series.commissions_offered() == hand and series.taken is none
    var taken = hand.get(rng.below(4))
    series.take_commission(taken)
    series = json.decode<Series>(json.encode(series))
    if not try_to_meet_terms(edit series, edit rng) {
      taken = none
      series.take_commission(none)
      series.change_plan(:add(:omelette))
      series.go_on_air()
    }

    series = json.decode<Series>(json.encode(series))
    :on_air(broadcast) = copy series.phase else panic("it's on air")
    tin += (taken?.advance else 0) - broadcast.paid
    expect series.cash == tin
    expect broadcast.audience()[0]
      == slot.lead_in + (if is_trailed { slot.lead_in / 10 } else { 0 })
    series.wrap()
    aired = copy (series.history.last() else panic("it has aired"))
    tin += 3500 + aired.rating / 1000 * 12
    is_trailed = taken is some(card) and aired.rating >= card.target(slot, is_trailed)
    expect series.cash == tin and aired.commission == taken and aired.has_rosette() == is_trailed
    deck = rest + hand.filter(card => card != taken)
    series.move_on()
  }
}
