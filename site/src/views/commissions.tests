import test_tabs { BrowserTab, css, open_tab }
import ../playing {
  add_dish, air_at_once, go_on_air, new_game, resume, skip_the_pies_waits, text_of,
}
import ../rules/aired { Aired }
import ../rules/commissions { Commission }
import ../rules/samples { commissioned, second_episode, series_after, with_on_top }
import ../rules/series { Series }

with test_tabs

fn commissions_on(tab: BrowserTab) -> Text { text_of(tab, ".commission strong") }

fn taken_on(tab: BrowserTab) -> Text { text_of(tab, ".commission[aria-pressed=true] strong") }

fn terms_on(tab: BrowserTab) -> Text { text_of(tab, ".checks > :nth-child(4) dd") }

fn budget_on(tab: BrowserTab) -> Text { text_of(tab, ".checks > :nth-child(3) dd") }

test "the offers come round in the deck's order, whatever is reloaded or replanned" {
  set_time_limit(120s)
  tab = resume(second_episode([]))
  expect commissions_on(tab) == "Pastry week | No cheating | Full table"
  expect text_of(tab, "#terms-no_cheating > span")
    == "No more copies than dishes | Advance £15.00 Target 297,000"
  add_dish(tab, "Cheese omelette")
  tab.click("Pastry week")
  tab.click("No cheating")
  tab.reload()
  expect commissions_on(tab) == "Pastry week | No cheating | Full table"
    and taken_on(tab) == "No cheating"
  air_at_once(tab)
  tab.click("Plan episode 3")
  expect commissions_on(tab) == "Pudding week | Thrift week | Not a moment wasted"
  expect taken_on(tab) == "" and tab.count(css(".checks dd")) == 3
  add_dish(tab, "Cheese omelette")
  air_at_once(tab)
  tab.click("Plan episode 4")
  expect commissions_on(tab) == "Italian week | Masterclass | Pastry week"
}

test "Saturday night is offered the banquet" {
  tab = resume(second_episode([], slot: :prime_time))
  expect commissions_on(tab) == "Pastry week | No cheating | The banquet"
  expect text_of(tab, "#terms-banquet b") == "£100.00 | 1,100,000"
}

test "a first episode has no offers, and new series don't all get the same ones" {
  set_time_limit(120s)
  tab = new_game()
  var seen = Set<Text>()
  for _ in 0..3 {
    expect tab.count(css(".commissions")) == 0
    skip_the_pies_waits(tab)
    air_at_once(tab)
    tab.click("Plan episode 2")
    expect tab.count(css(".commission")) == 3
    seen.add(commissions_on(tab))
    for button in ["How to play", "Start over", "Wipe it"] { tab.click(button) }
  }

  expect seen.size > 1
}

test "the advance counts in the budget, and doesn't lower the bill" {
  set_time_limit(120s)
  tab = resume(with_on_top(second_episode([:crumble, :tarts], cash: 4500), [:thrift]))
  tab.click("Thrift week")
  expect terms_on(tab) == "Terms met" and budget_on(tab) == "£0.00 to spare"
  expect tab.is_visible("Bill £60.00") and tab.is_enabled("Pay £60.00 and go on air")
  tab.click("Thrift week")
  expect terms_on(tab) == "" and budget_on(tab) == "£15.00 short" and tab.is_disabled(css("#go"))
  tab.click("Thrift week")
  go_on_air(tab)
  expect text_of(tab, "#cash") == "£0.00"
  tab.reload()
  expect text_of(tab, "#cash") == "£0.00"
}

test "an advance can leave a plan a penny short" {
  tab = resume(commissioned(:thrift, [:crumble, :tarts], cash: 4499))
  expect budget_on(tab) == "£0.01 short" and tab.is_disabled(css("#go"))
}

test "unmet terms stop a plan until the commission is given back" {
  (button, bill) = each(("Hire an assistant", "£72.00"), ("Buy an oven", "£100.00"))
  tab = resume(commissioned(:thrift, [:crumble, :tarts]))
  tab.click(button)
  expect terms_on(tab) == "Terms not met" and tab.is_disabled(css("#go"))
  expect text_of(tab, "#advice")
    == "Thrift week allows a bill of £60.00, and ours is {bill}. Spend less, or give it back."
  tab.click("Thrift week")
  go_on_air(tab)
  expect tab.is_visible("To the end")
}

test "Masterclass names the step that's rushed or skipped" {
  tab = resume(commissioned(:masterclass, [:tarts, :omelette]))
  expect terms_on(tab) == "Terms met"
  tab.click(each("Quicker: Weigh the flour", "Skip: Weigh the flour"))
  expect terms_on(tab) == "Terms not met"
  expect text_of(tab, "#advice")
    .starts_with("Masterclass can't skip or rush “Weigh the flour” in Jam tarts.")
}

test "Not a moment wasted is met only to the second" {
  set_time_limit(120s)
  tab = resume(commissioned(:no_waiting, [:lemon_pie, :omelette]))
  for button in ["Slower: Rub in the butter", "Cheese omelette", "Skip: Let it set"] {
    tab.click(button)
  }

  expect text_of(tab, ".checks dd").starts_with("0:25 to fill") and terms_on(tab) == "Terms not met"
  tab.click("Lemon meringue pie")
  tab.click("Slower: Pile it high")
  expect text_of(tab, ".checks dd").starts_with("To the second") and terms_on(tab) == "Terms met"
  air_at_once(tab)
  expect text_of(tab, "#rating") == "300,000"
  tab.click("Plan episode 3")
  expect tab.count(css("#trailer")) == 0
}

test "the planner says when an episode is trailed, and raises its targets" {
  set_time_limit(120s)
  tab = resume(with_on_top(commissioned(:thrift, [:crumble, :tarts]), [
    :thrift, :italian, :pudding,
  ]))
  expect tab.count(css("#trailer")) == 0
  air_at_once(tab)
  tab.click("Plan episode 3")
  expect text_of(tab, "#trailer")
    == "This episode is trailed. It opens with 220,000 viewers, and its commissions' targets are a tenth higher."
  expect commissions_on(tab) == "Pastry week | No cheating | Full table"
  expect text_of(tab, ".sums > :last-child b") == "363,000 | 326,000 | 363,000"
  add_dish(tab, "Pizza")
  add_dish(tab, "Spaghetti")
  go_on_air(tab)
  expect text_of(tab, "#watching") == "220,000"
  tab.click("To the end")
  expect text_of(tab, "#rating") == "322,000"
    and tab.is_visible("You're moving to Thursday evening!")
  tab.click("Plan episode 4")
  expect tab.count(css("#trailer")) == 0
  add_dish(tab, "Cheese omelette")
  go_on_air(tab)
  expect text_of(tab, "#watching") == "350,000"
}

table marked_for(commission: Commission) -> Str {
  :pastry   => "Steak and ale pie | Jam tarts | Lemon meringue pie | Beef Wellington"
  :banquet  => "Beef Wellington | Baked Alaska | Croquembouche"
  :pudding  => "Jam tarts | Pancakes | Apple crumble | Lemon meringue pie | Trifle | Baked Alaska | Croquembouche"
  :italian  => "Spaghetti | Pizza | Lasagne"
  :meringue => "Lemon meringue pie | Cheese soufflé | Baked Alaska"
  else      => ""
}

test "the cookbook marks the dishes that count, on the menu or off" {
  commission = each(Commission.all)
  tab = resume(commissioned(commission, [:lemon_pie], slot: :prime_time))
  tab.click("Add a dish")
  expect text_of(tab, ".dish:has(.counts) > strong") == marked_for(commission)
}

test "two tabs share one commission, and collect its advance once" {
  set_time_limit(120s)
  tab = resume(second_episode([:tarts, :omelette]))
  other = open_tab("/")
  tab.click("Pastry week")
  other.click("No cheating")
  expect taken_on(tab) == "No cheating"
  expect tab.is_visible("Pay £35.00 and go on air")
  go_on_air(tab)
  expect text_of(tab, "#cash") == "£480.00" and text_of(other, "#cash") == "£480.00"
  other.click("To the end")
  expect tab.texts(css(".ledger div")).has("The channel's advance £15.00")
}

// The plan for episode 8 of a series that stayed at lunchtime, and took this many commissions.
fn last_lunchtime(commissions_taken: Size) -> Series {
  cards = [Commission.pastry, :full_table, :thrift, :no_waiting, :masterclass, :no_cheating]
  taken = cards[..commissions_taken]
  history = List.filled_by(7, week => {
    commission = if week == 0 { none } else { taken.get(week - 1) }
    spent = u32(commission?.advance else 0)
    Aired { slot: :lunchtime, dishes: [], copies: 0, rating: 100_000, spent, earned: 0, commission }
  })

  series_after(history)
}

test "the planner says when the slot has no commissions left" {
  tab = resume(last_lunchtime(6))
  expect commissions_on(tab) == "" and tab.is_visible("The channel has no more for this slot.")
}

test "the last episode can win the last commission's rosette, and is promised no trailer" {
  set_time_limit(120s)
  var series = last_lunchtime(5)
  expect series.commissions_offered() == [:no_cheating]
  series.take_commission(:no_cheating)
  series.change_plan(:add(:omelette))
  series.change_plan(:add(:tarts))
  series.change_plan(:set_pace(:tarts, :spoon_jam, :lingering))
  series.go_on_air()
  for second in [230, 260, 555] { series.call_close_up(second) }
  series.wrap()
  tab = resume(series)
  expect text_of(tab, "#outcome :is(h2, p)")
    == "A rosette for No cheating! | You reached its target of 135,000."
}

test "a commission's screens fit the narrowest phone, and its card keeps the focus" {
  set_time_limit(120s)
  tab = resume(with_on_top(second_episode([:crumble, :tarts]), [:thrift, :no_waiting]))
  tab.resize(320, 640)
  tab.press_in("Thrift week", "enter")
  expect tab.is_focused("Thrift week") and taken_on(tab) == "Thrift week"
  for button in [
    css("#go"), "To the end", "Plan episode 3", "Pudding week", "Ratings", "Add a dish",
  ] {
    tab.click(button)
    expect not tab.overflows_horizontally(css("html"))
  }

  expect not tab.overflows_horizontally(css("dialog"))
}
