import test_tabs { css, open_tab }
import ../playing { add_dish, air_at_once, new_game, resume, skip_the_pies_waits, text_of }
import ../rules/commissions { Commission }
import ../rules/dishes { Dish }
import ../rules/samples { commissioned, second_episode }
import ../rules/slots { Slot }

with test_tabs

// These audiences were worked out apart from the page, from the fifteen scenes' lengths and
// appeals.
test "the review has the rating, the graph and the accounts" {
  tab = new_game()
  skip_the_pies_waits(tab)
  air_at_once(tab)
  expect text_of(tab, ".meters dd") == "147,000 | 213,000 | 3"
  expect tab.count(css(".graph polygon")) == 15
  trace = tab.attribute(css(".trace"), "points") else ""
  expect trace.starts_with("0.0,127.8 ")
    and trace.contains(" 393.3,0.0 ")
    and trace.ends_with(" 480.0,108.3")
  expect (tab.attribute(css(".graph .target"), "d") else "").starts_with("M0 71.7")
  expect text_of(tab, ".ledger dd") == "£35.00 | £17.64 | −£46.50 | −£12.00 | −£5.86"
  expect tab.texts(css("blockquote p")) == [
    "We all cheered at “Sear the beef”. Even the dog.",
    "I timed 1:50 in which nothing happened at all.",
    "I nodded off during “Weigh the flour”.",
  ]
  expect text_of(tab, "#cash") == "£74.14" and tab.count(css("#outcome, .level")) == 0
  expect tab.is_visible(
    "The channel wants an average of 150,000 before it gives you Wednesday teatime."
  )
}

test "an episode that earns no better slot is shown its target, and has signed letters" {
  tab = new_game()
  skip_the_pies_waits(tab)
  air_at_once(tab)
  expect text_of(tab, "#channel h2") == "Same time next week"
  expect text_of(tab, ".graph .goal") == "Target average"
  expect text_of(tab, "blockquote footer")
    == "Doreen, Stockport | Disgusted, Tunbridge Wells | Miss Pym, Bath"
}

test "Saturday night has no slot to aim for, and a flop leaves its best average standing" {
  tab = resume(second_episode([:omelette], slot: :prime_time, cash: 30_000))
  air_at_once(tab)
  expect text_of(tab, "#rating") == "194,000" and text_of(tab, "#cash") == "£336.28"
  expect text_of(tab, "#channel h2") == "Saturday night is yours"
  expect tab.is_visible("There's no better slot. Your best average so far is 580,000.")
  expect tab.count(css(".graph :is(.target, .goal, .next-slot)")) == 0
  expect text_of(tab, "#top dt") == "Episode | Slot | In the tin"
}

test "a sponsored hit on Saturday night is the best average so far, and is in the accounts" {
  tab = resume(second_episode([:trifle, :alaska], slot: :prime_time, cash: 30_000))
  tab.click("Sponsor Offers")
  tab.click(css("#offer-brandy"))
  air_at_once(tab)
  expect text_of(tab, "#rating") == "886,000" and text_of(tab, "#cash") == "£358.32"
  expect tab.is_visible("There's no better slot. Your best average so far is 886,000.")
  expect tab.texts(css(".ledger div")) == [
    "The channel's fee £35.00",
    "Advertising £106.32",
    "Admiral Brandy £70.00",
    "Ingredients −£141.00",
    "Assistants −£12.00",
    "On the episode £58.32",
  ]
}

test "the next episode has the leftovers, and remembers last week's dish" {
  tab = new_game()
  skip_the_pies_waits(tab)
  air_at_once(tab)
  tab.click("Plan episode 2")
  expect text_of(tab, "#episode") == "2 of 8"
  add_dish(tab, "Cheese omelette")
  tab.click("Bill £19.00")
  expect tab.texts(css("tbody tr")).has("Butter 25 g 50 g – £0.00")
  expect text_of(tab, "#unused") == "Also in the larder: flour (100 g)"
  tab.click("Add a dish")
  expect text_of(tab, "#dish-pie .stale") == "Seen last week" and tab.count(css(".stale")) == 1
}

test "a well-cut episode earns a longer slot and new dishes" {
  tab = new_game()
  skip_the_pies_waits(tab)
  tab.click("Skip: Weigh the flour")
  tab.click("Skip: Trim the beef")
  add_dish(tab, "Spaghetti")
  tab.click("Skip: Peel the garlic")
  tab.click("Skip: Salt the water")
  tab.click("Steak and ale pie")
  tab.click("Quicker: Rub in the butter")
  tab.click("Quicker: Roll it out")
  air_at_once(tab)
  expect tab.is_visible("You're moving to Wednesday teatime!")
  expect text_of(tab, ".new-dishes figcaption")
    == "Pizza | Macaroni cheese | Apple crumble | Lemon meringue pie"
  tab.click("Plan episode 2")
  add_dish(tab, "Pizza")
  expect tab.is_visible("Your slot, 15:00")
}

test "a new oven is in the accounts, and can't be sent back afterward" {
  tab = new_game()
  tab.click("Drop Steak and ale pie")
  add_dish(tab, "Cheese omelette")
  tab.click("Buy an oven")
  air_at_once(tab)
  expect text_of(tab, ".ledger dd") == "£35.00 | £9.84 | −£10.00 | −£12.00 | −£40.00 | −£17.16"
  expect text_of(tab, "#cash") == "£62.84"
  tab.click("Plan episode 2")
  expect tab.is_visible("2 ovens") and tab.is_disabled("Cancel an oven")
  tab.press_in("Cancel an oven", "enter")
  expect tab.is_visible("2 ovens")
}

test "a rosette is announced, and the advance is in the accounts" {
  tab = resume(commissioned(:thrift, [:crumble, :tarts], cash: 4500))
  air_at_once(tab)
  expect text_of(tab, "#rating") == "298,000" and text_of(tab, "#cash") == "£70.76"
  expect text_of(tab, "#outcome :is(h2, p)")
    == "A rosette for Thrift week! | You reached its target of 297,000. The channel will trail your next episode."
  expect text_of(tab, ".ledger dd") == "£35.00 | £15.00 | £35.76 | −£48.00 | −£12.00 | £25.76"
  expect tab.texts(css(".ledger div")).has("The channel's advance £15.00")
  expect text_of(tab, ".level") == "Average 298,000 | Rosette at 297,000"
}

test "a shortfall is announced, and the advance is kept" {
  tab = resume(commissioned(:thrift, [:crumble, :tarts], cash: 4500))
  tab.click("Quicker: Split the vanilla")
  air_at_once(tab)
  expect text_of(tab, "#outcome :is(h2, p)")
    == "No rosette for Thrift week | You were 1,000 short of its target of 297,000. You keep the advance."
  expect text_of(tab, "#cash") == "£70.52"
}

test "the next slot's label is clear of the other lines, and points to its own" {
  set_time_limit(120s)
  plans: List<(Commission, List<Dish>, Slot, Text)> = [
    (:meringue, [:lemon_pie, :souffle], :evening, "580,000"),
    (:pudding, [:crumble, :tarts], :teatime, "320,000"),
    (:thrift, [:crumble, :tarts], :teatime, "320,000"),
    (:no_cheating, [:omelette], :lunchtime, "150,000"),
  ]
  (commission, dishes, slot, viewers) = each(plans)
  tab = resume(commissioned(commission, dishes, slot: slot))
  air_at_once(tab)
  expect text_of(tab, ".goal") == "Next slot at {viewers}"
  dot = tab.attribute(css(".next-slot circle"), "cy") else panic("it has a height")
  expect tab.attribute(css(".graph .target"), "d") == "M0 {dot}H480"
  for width in [1280, 320] {
    tab.resize(width, 800)
    label = tab.bounding_box(css(".goal"))
    expect label.y >= tab.bounding_box(css(".graph")).y - 1.0
    for other in tab.bounding_boxes(css(".level path")) { expect label.y + label.height < other.y }
  }
}
