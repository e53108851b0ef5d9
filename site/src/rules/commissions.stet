// The channel's commissions, which pay an advance for an episode that meets their terms.
import json { Json }
import ./course { Scene }
import ./dishes { Dish }
import ./rundown { dishes_served, copies_for }
import ./slots { Slot }
import ./steps { Step }

// A commission is offered from `slot` upward, and `advance` is in pence. A save from before there
// were commissions has its deck in this order.
pub table Commission | label: Str            | slot: Slot  | advance: Int | terms: Str {
  pastry             | "Pastry week"         | :lunchtime  | 3000         | "Two or more dishes with shortcrust"
  no_cheating        | "No cheating"         | :lunchtime  | 1500         | "No more copies than dishes"
  banquet            | "The banquet"         | :prime_time | 10_000       | "Includes Wellington, Alaska and croquembouche"
  full_table         | "Full table"          | :lunchtime  | 2000         | "As many dishes as the slot allows"
  pudding            | "Pudding week"        | :teatime    | 2500         | "Two or more puddings, and nothing else"
  thrift             | "Thrift week"         | :lunchtime  | 1500         | "The whole bill is at most £4 a minute of the slot"
  no_waiting         | "Not a moment wasted" | :lunchtime  | 2500         | "No waiting or padding"
  italian            | "Italian week"        | :teatime    | 3000         | "Two or more dishes with tomato sauce"
  masterclass        | "Masterclass"         | :lunchtime  | 2000         | "No step done by hand is skipped or rushed"
  meringue           | "Meringue week"       | :evening    | 4000         | "Two or more dishes with meringue"
}

pub Commission is Json

pub fn advance_for(commission: Commission?) -> Int { commission?.advance else 0 }

table usual_target(slot: Slot) -> Int {
  :lunchtime  => 150_000
  :teatime    => 330_000
  :evening    => 600_000
  :prime_time => 1_100_000
}

// The rating that wins a rosette.
pub fn Commission.target(self, slot: Slot, is_trailed: Bool) -> Int {
  claim result == match (self is :no_cheating | :thrift, is_trailed) {
    (false, false) => [150_000, 330_000, 600_000, 1_100_000][Int(slot)]
    (false, true) => [165_000, 363_000, 660_000, 1_210_000][Int(slot)]
    (true, false) => [135_000, 297_000, 540_000, 990_000][Int(slot)]
    (true, true) => [148_000, 326_000, 594_000, 1_089_000][Int(slot)]
  }

  tenths = if self is :no_cheating | :thrift { 9 } else { 10 }
  untrailed = usual_target(slot) * tenths / 10
  if is_trailed { untrailed * 11 / 10 / 1000 * 1000 } else { untrailed }
}

// Whether the terms ask for this dish, by name or by kind.
pub fn Commission.counts(self, dish: Dish) -> Bool {
  claim if self == :pastry { result == (dish is :pie | :tarts | :lemon_pie | :wellington) }
  claim if self == :italian { result == (dish is :spaghetti | :pizza | :lasagne) }
  claim if self == :meringue { result == (dish is :lemon_pie | :souffle | :alaska) }

  match self {
    :pastry => dish.bases().has(:shortcrust)
    :italian => dish.bases().has(:tomato_sauce)
    :meringue => dish.bases().has(:meringue)
    :banquet => dish is :wellington | :alaska | :tower
    :pudding => dish is :tarts | :pancakes | :crumble | :lemon_pie | :trifle | :alaska | :tower
    :no_cheating | :full_table | :thrift | :no_waiting | :masterclass => false
  }
}

// The most that Thrift week's bill may come to.
pub fn thrifty_bill(slot: Slot) -> Int { 400 * slot.seconds / 60 }

// The steps of a dish that are done by hand, and that these scenes skip or rush.
pub fn shortcuts(dish: Dish, scenes: [Scene]) -> List<Step> {
  dish.steps().filter(step => {
    not step.is_wait()
      and not scenes.has(:cook(dish, step, :steady))
      and not scenes.has(:cook(dish, step, :lingering))
  })
}

// `scenes` is a whole running order, with any padding, and `bill` is all that it costs.
pub fn Commission.is_met(self, scenes: [Scene], slot: Slot, bill: Int) -> Bool {
  claim result == @terms_hold(scenes, slot, bill)

  dishes = dishes_served(scenes)
  counted = scenes.count(scene => scene is :serve(dish) and @counts(dish))
  prove dishes.size == scenes.count(scene => scene is :serve(_))
  prove every dish: Dish { dishes.has(dish) == scenes.has(:serve(dish)) }
  match self {
    :pastry | :italian | :meringue => counted >= 2
    :pudding => counted >= 2 and counted == dishes.size
    :banquet => Dish.all.all(dish => dishes.has(dish) or not @counts(dish))
    :no_cheating => copies_for(scenes).size <= dishes.size
    :full_table => dishes.size == slot.max_dishes
    :thrift => bill <= thrifty_bill(slot)
    :no_waiting => not scenes.any(scene => scene.is_waiting())
    :masterclass => dishes.all(dish => shortcuts(dish, scenes).is_empty())
  }
}

// README.md's terms, in the plainest words. They share no helper with the code.
spec fn Commission.terms_hold(self, scenes: [Scene], slot: Slot, bill: Int) -> Bool {
  dishes = scenes.count(scene => scene is :serve(_))
  puddings = scenes.count(
    it => it is :serve(:tarts | :pancakes | :crumble | :lemon_pie | :trifle | :alaska | :tower)
  )
  match self {
    :pastry => scenes.count(it => it is :serve(:pie | :tarts | :lemon_pie | :wellington)) >= 2
    :italian => scenes.count(it => it is :serve(:spaghetti | :pizza | :lasagne)) >= 2
    :meringue => scenes.count(it => it is :serve(:lemon_pie | :souffle | :alaska)) >= 2
    :pudding => puddings >= 2 and puddings == dishes
    :banquet =>
      scenes.has(:serve(:wellington)) and scenes.has(:serve(:alaska)) and scenes.has(:serve(:tower))
    :no_cheating => scenes.count(scene => scene is :reveal(_, _)) <= dishes
    :full_table => dishes == slot.max_dishes
    :thrift => bill * 60 <= 400 * slot.seconds
    :no_waiting => every scene in scenes {
      match scene {
        :cook(_, step, _) => step.action is not :bake | :simmer | :rest
        :padding(_) => false
        else => true
      }
    }
    :masterclass => every scene in scenes {
      if scene is :serve(dish) {
        every step in dish.steps() {
          step.action is :bake | :simmer | :rest
            or scenes.has(:cook(dish, step, :steady))
            or scenes.has(:cook(dish, step, :lingering))
        }
      }
    }
  }
}
