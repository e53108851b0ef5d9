// The dishes that can go on a menu.
import json { Json }
import ./slots { Slot }
import ./steps { Step }

pub const serving_seconds = 45

// A dish's recipe is its `last` step and all that leads to it. It joins the cookbook with `slot`,
// and `wow` is how good it looks when it's served, from 1 to 5.
pub table Dish | label: Str           | last: Step        | slot: Slot  | wow: Int {
  pie          | "Steak and ale pie"  | :bake_pie         | :lunchtime  | 3
  omelette     | "Cheese omelette"    | :fold_omelette    | :lunchtime  | 1
  tarts        | "Jam tarts"          | :bake_tarts       | :lunchtime  | 2
  spaghetti    | "Spaghetti"          | :tear_basil       | :lunchtime  | 2
  pancakes     | "Pancakes"           | :flip_pancake     | :lunchtime  | 1
  pizza        | "Pizza"              | :bake_pizza       | :teatime    | 3
  macaroni     | "Macaroni cheese"    | :bake_macaroni    | :teatime    | 2
  crumble      | "Apple crumble"      | :drown_crumble    | :teatime    | 2
  lemon_pie    | "Lemon meringue pie" | :brown_meringue   | :teatime    | 4
  lasagne      | "Lasagne"            | :bake_lasagne     | :evening    | 4
  trifle       | "Trifle"             | :pipe_cream       | :evening    | 4
  souffle      | "Cheese soufflé"     | :wobble_souffle   | :evening    | 4
  wellington   | "Beef Wellington"    | :roast_wellington | :prime_time | 5
  alaska       | "Baked Alaska"       | :flame_alaska     | :prime_time | 5
  tower        | "Croquembouche"      | :stack_tower      | :prime_time | 5
}

pub Dish is Json

// The pastries and sauces that several dishes have in common.
pub table Base | label: Str      | last: Step {
  shortcrust   | "shortcrust"    | :roll_pastry
  tomato_sauce | "tomato sauce"  | :reduce_sauce
  white_sauce  | "white sauce"   | :thicken_sauce
  custard      | "custard"       | :thicken_custard
  meringue     | "meringue"      | :upturn_bowl
  sponge       | "sponge"        | :bake_sponge
  pasta        | "pasta"         | :boil_pasta
  cheese       | "grated cheese" | :grate_cheese
}

pub fn Dish.steps(self) -> [Step] { @last.from_scratch() }

pub fn Dish.bases(self) -> List<Base> { Base.all.filter(base => @steps().has(base.last)) }

// How long the dish would be on air if nothing were skipped.
pub fn Dish.real_seconds(self) -> Int { @steps().sum(step => step.seconds) + serving_seconds }

pub fn Dish.is_unlocked(self, slot: Slot) -> Bool { Int(@slot) <= Int(slot) }
