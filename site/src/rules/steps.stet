// Every step in the cookbook. A step names the steps whose results it `needs`, so a recipe is a
// tree, and two recipes share a pastry or a sauce by naming the same step.
import json { Json }

// What a step ties up while it lasts. There's always room on the side, the hob or in the fridge.
pub type Station = hands | oven | side

pub table Action | station: Station = :hands {
  weigh
  chop
  mix
  roll
  fry
  flame
  pour
  dress
  bake           | :oven
  simmer         | :side
  rest           | :side
}

// `seconds` is how long a step takes in front of the camera. `stars` is how good it is to watch,
// from 1 to 5, and is 0 for a wait. `makes` is what a copy that stops there is called.
pub table Step | label: Str | makes: Str | action: Action | seconds: Int | stars: Int
    | needs: [Step] {
  // Shortcrust pastry
  weigh_flour    | "Weigh the flour"    | "weighed flour"     | :weigh  | 45   | 1 | []
  rub_pastry     | "Rub in the butter"  | "pastry dough"      | :mix    | 90   | 3 | [:weigh_flour]
  chill_pastry   | "Chill the pastry"   | "chilled pastry"    | :rest   | 3600 | 0 | [:rub_pastry]
  roll_pastry    | "Roll it out"        | "rolled pastry"     | :roll   | 60   | 3 | [:chill_pastry]

  // Tomato sauce
  peel_garlic    | "Peel the garlic"    | "peeled garlic"     | :chop   | 60   | 1 | []
  crush_tomatoes | "Squash in tomatoes" | "raw sauce"         | :fry    | 60   | 4 | [:peel_garlic]
  reduce_sauce   | "Reduce the sauce"   | "tomato sauce"      | :simmer | 2400 | 0 | [:crush_tomatoes]

  // Steak and ale pie
  trim_beef      | "Trim the beef"      | "trimmed beef"      | :chop   | 60   | 1 | []
  sear_beef      | "Sear the beef"      | "seared beef"       | :fry    | 75   | 4 | [:trim_beef]
  slice_onions   | "Slice the onions"   | "sliced onions"     | :chop   | 45   | 3 | []
  pour_ale       | "Pour in the ale"    | "beef in ale"       | :pour   | 45   | 4 | [:sear_beef, :slice_onions]
  braise_beef    | "Braise slowly"      | "braised beef"      | :bake   | 9000 | 0 | [:pour_ale]
  cool_filling   | "Cool the filling"   | "pie filling"       | :rest   | 4800 | 0 | [:braise_beef]
  crimp_pie      | "Fill and crimp"     | "unbaked pie"       | :dress  | 75   | 4 | [:roll_pastry, :cool_filling]
  bake_pie       | "Bake the pie"       | "baked pie"         | :bake   | 3660 | 0 | [:crimp_pie]

  // Omelette
  crack_eggs     | "Crack the eggs"     | "cracked eggs"      | :mix    | 45   | 3 | []
  grate_cheese   | "Grate the cheese"   | "grated cheese"     | :chop   | 60   | 1 | []
  swirl_eggs     | "Swirl in the pan"   | "runny omelette"    | :fry    | 45   | 3 | [:crack_eggs, :grate_cheese]
  set_omelette   | "Let it set"         | "flat omelette"     | :simmer | 60   | 0 | [:swirl_eggs]
  fold_omelette  | "Fold it over"       | "folded omelette"   | :fry    | 30   | 4 | [:set_omelette]

  // Jam tarts
  stamp_rounds   | "Stamp out rounds"   | "pastry rounds"     | :roll   | 45   | 3 | [:roll_pastry]
  spoon_jam      | "Dollop the jam"     | "unbaked tarts"     | :dress  | 60   | 4 | [:stamp_rounds]
  bake_tarts     | "Bake the tarts"     | "baked tarts"       | :bake   | 900  | 0 | [:spoon_jam]

  // Spaghetti
  salt_water     | "Salt the water"     | "pot of pasta"      | :pour   | 30   | 2 | []
  boil_pasta     | "Boil the pasta"     | "boiled pasta"      | :simmer | 480  | 0 | [:salt_water]
  toss_pasta     | "Toss it together"   | "sauced pasta"      | :fry    | 60   | 4 | [:reduce_sauce, :boil_pasta]
  tear_basil     | "Tear the basil"     | "plated spaghetti"  | :dress  | 45   | 3 | [:toss_pasta]

  // Pancakes
  sift_flour     | "Sift the flour"     | "sifted flour"      | :weigh  | 45   | 1 | []
  whisk_batter   | "Whisk the batter"   | "fresh batter"      | :mix    | 75   | 2 | [:sift_flour]
  rest_batter    | "Rest the batter"    | "rested batter"     | :rest   | 1800 | 0 | [:whisk_batter]
  ladle_batter   | "Ladle it in"        | "wet pancake"       | :pour   | 45   | 3 | [:rest_batter]
  brown_pancake  | "Wait for bubbles"   | "half-done pancake" | :simmer | 75   | 0 | [:ladle_batter]
  flip_pancake   | "Flip it"            | "pancake stack"     | :fry    | 45   | 5 | [:brown_pancake]
}

pub Step is Json

pub fn Step.is_wait(self) -> Bool { @action.station != :hands }

// Everything that has to be done to get this far from raw ingredients, in cooking order.
pub fn Step.from_scratch(self) -> [Step] { histories[Int(self)] }

// The build works these out, which keeps the recursion out of the page and its proofs.
const histories: List<List<Step>> = Step.all.map(history)

fn history(step: Step) -> List<Step> { step.needs.flat_map(history) + [step] }
