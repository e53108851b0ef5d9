import random
import ./bill { Bill }
import ./course { Course }
import ./random_plans { drawn_menu }
import ./rundown { script, wrapped_up }
import ./samples { menu_of, small_kitchen }
import ./timetable { Kitchen }

fn met_by(
  menu: [Course],
  slot: Slot = :teatime,
  kitchen: Kitchen = small_kitchen,
) -> List<Commission> {
  scenes = wrapped_up(script(menu), slot)
  Commission.all.filter(it => it.is_met(scenes, slot, Bill(scenes, kitchen, Map(), 1).total()))
}

test "tarts and an omelette meet No cheating with two copies, and not with three" {
  var menu = menu_of([:tarts, :omelette])
  expect met_by(menu).has(:no_cheating) and met_by(menu).has(:masterclass)
  menu[1].toggle(:set_omelette)
  expect not met_by(menu).has(:no_cheating) and met_by(menu).has(:masterclass)
}

test "Masterclass allows lingering, but not rushing or skipping" {
  var menu = menu_of([:tarts, :omelette])
  menu[0].paces[:weigh_flour] = :rushed
  expect not met_by(menu).has(:masterclass)
  menu[0].paces[:weigh_flour] = :lingering
  expect met_by(menu).has(:masterclass)
  menu[0].toggle(:weigh_flour)
  expect not met_by(menu).has(:masterclass)
}

test "Masterclass counts a skip of a pastry that another dish has shown" {
  var menu = menu_of([:tarts, :pie])
  menu[1].toggle(:rub_pastry)
  expect not met_by(menu).has(:masterclass)
}

test "Pudding week needs two puddings, and nothing else" {
  expect met_by(menu_of([:pancakes, :crumble])).has(:pudding)
  expect not met_by(menu_of([:pancakes])).has(:pudding)
  expect not met_by(menu_of([:pancakes, :crumble, :omelette])).has(:pudding)
}

test "Thrift week allows just £4 a minute, for the kitchen as well as the food" {
  menu = menu_of([:crumble, :tarts])
  expect met_by(menu).has(:thrift)
  expect not met_by(menu, kitchen: Kitchen { ovens: 1, assistants: 2 }).has(:thrift)
  expect not met_by(menu, kitchen: Kitchen { ovens: 2, assistants: 1 }).has(:thrift)
  expect Slot.all.map(thrifty_bill) == [4800, 6000, 8000, 10_000]
}

test "Not a moment wasted allows neither a wait nor any padding" {
  var menu = menu_of([:lemon_pie, :omelette])
  expect not met_by(menu).has(:no_waiting)
  menu[1].toggle(:set_omelette)
  menu[0].paces[:rub_pastry] = :lingering
  expect not met_by(menu).has(:no_waiting)
  menu[0].paces[:pile_meringue] = :lingering
  expect met_by(menu).has(:no_waiting)
}

test "the banquet needs all three of its dishes, and allows others" {
  expect met_by(menu_of([:tower, :pie, :alaska, :wellington]), slot: :prime_time).has(:banquet)
  expect not met_by(menu_of([:tower, :pie, :alaska]), slot: :prime_time).has(:banquet)
}

// The terms, read from the menu and its cuts. It shares none of the code that reads the scenes.
fn model_meets(commission: Commission, menu: [Course], slot: Slot, bill: Int) -> Bool {
  dishes = menu.map(course => course.dish)
  puddings = [Dish.tarts, :pancakes, :crumble, :lemon_pie, :trifle, :alaska, :tower]
  match commission {
    :pastry => [Dish.pie, :tarts, :lemon_pie, :wellington].count(it => dishes.has(it)) >= 2
    :italian => [Dish.spaghetti, :pizza, :lasagne].count(it => dishes.has(it)) >= 2
    :meringue => [Dish.lemon_pie, :souffle, :alaska].count(it => dishes.has(it)) >= 2
    :banquet => dishes.has(:wellington) and dishes.has(:alaska) and dishes.has(:tower)
    :pudding => dishes.size >= 2 and dishes.all(dish => puddings.has(dish))
    :full_table => dishes.size == [3, 3, 4, 5][Int(slot)]
    :thrift => bill <= 400 * [12, 15, 20, 25][Int(slot)]
    :no_cheating => dishes.size >= menu.sum(course => course.skipped.count(step => {
      not course.skipped.any(next => next.needs.has(step))
    }))
    :no_waiting => script(menu).sum(scene => scene.seconds()) + 20 >= slot.seconds
      and menu.all(course => course.dish.steps().all(it => it.stars > 0 or course.skipped.has(it)))
    :masterclass => menu.all(course => course.dish.steps().all(step => {
      step.stars == 0 or (not course.skipped.has(step) and course.pace(step) != :rushed)
    }))
  }
}

test "the terms agree with a plain model, for any menu, cuts and paces" (seed: u32, slot: Slot) {
  var rng = random.new(seed)
  chances = [0.0, 0.05, 0.3]
  menu = drawn_menu(edit rng, fewest_dishes: 0, most_dishes: slot.max_dishes, chances: chances)
  bill = Bill(script(menu), small_kitchen, Map(), 1).total()
  expect met_by(menu, slot: slot) == Commission.all.filter(it => model_meets(it, menu, slot, bill))
}

fn targets(commission: Commission, is_trailed: Bool) -> List<Int> {
  Slot.all.map(slot => commission.target(slot, is_trailed))
}

test "a target is a tenth lower for two commissions, and a tenth higher when it's trailed" {
  commission = each(Commission.all)
  if commission is :no_cheating | :thrift {
    expect targets(commission, false) == [135_000, 297_000, 540_000, 990_000]
    expect targets(commission, true) == [148_000, 326_000, 594_000, 1_089_000]
  } else {
    expect targets(commission, false) == [150_000, 330_000, 600_000, 1_100_000]
    expect targets(commission, true) == [165_000, 363_000, 660_000, 1_210_000]
  }
}
