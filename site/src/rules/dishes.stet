// The dishes that can go on a menu.
import json { Json }
import ./slots { Slot }
import ./steps { Step }

pub const serving_seconds = 45

// A dish's recipe is its `last` step and all that leads to it. It joins the cookbook with `slot`,
// and `wow` is how good it looks when it's served, from 1 to 5.
pub table Dish | label: Str          | last: Step     | slot: Slot | wow: Int {
  pie          | "Steak and ale pie" | :bake_pie      | :lunchtime | 3
  omelette     | "Cheese omelette"   | :fold_omelette | :lunchtime | 1
  tarts        | "Jam tarts"         | :bake_tarts    | :lunchtime | 2
  spaghetti    | "Spaghetti"         | :tear_basil    | :lunchtime | 2
  pancakes     | "Pancakes"          | :flip_pancake  | :lunchtime | 1
}

pub Dish is Json

// The pastries and sauces that several dishes have in common.
pub table Base | label: Str     | last: Step {
  shortcrust   | "shortcrust"   | :roll_pastry
  tomato_sauce | "tomato sauce" | :reduce_sauce
}

pub fn Dish.steps(self) -> [Step] { @last.from_scratch() }

pub fn Dish.bases(self) -> List<Base> { Base.all.filter(base => @steps().has(base.last)) }

// How long the dish would be on air if nothing were skipped.
pub fn Dish.real_seconds(self) -> Int { @steps().sum(step => step.seconds) + serving_seconds }

pub fn Dish.is_unlocked(self, slot: Slot) -> Bool { Int(@slot) <= Int(slot) }
