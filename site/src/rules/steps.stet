// Every step in the cookbook. A step names the steps whose results it `needs`, so a recipe is a
// tree, and two recipes share a pastry or a sauce by naming the same step.
import json { Json }

// What a step ties up while it lasts. There's always room on the side, the hob or in the fridge.
pub type Station = hands | oven | side

pub table Action | station: Station = :hands {
  weigh
  chop
  mix
  roll
  fry
  flame
  pour
  dress
  upturn
  spin
  bake           | :oven
  simmer         | :side
  rest           | :side
}

// `seconds` is how long a step takes in front of the camera. `stars` is how good it is to watch,
// from 1 to 5, and is 0 for a wait. `makes` is what a copy that stops there is called.
pub table Step | label: Str | makes: Str | action: Action | seconds: Int | stars: Int
    | needs: [Step] {
  // Shortcrust pastry
  weigh_flour      | "Weigh the flour"     | "weighed flour"     | :weigh  | 45     | 1 | []
  rub_pastry       | "Rub in the butter"   | "pastry dough"      | :mix    | 90     | 3 | [:weigh_flour]
  chill_pastry     | "Chill the pastry"    | "chilled pastry"    | :rest   | 5400   | 0 | [:rub_pastry]
  roll_pastry      | "Roll it out"         | "rolled pastry"     | :roll   | 60     | 3 | [:chill_pastry]

  // Tomato sauce
  peel_garlic      | "Peel the garlic"     | "peeled garlic"     | :chop   | 60     | 1 | []
  crush_tomatoes   | "Squash in tomatoes"  | "raw sauce"         | :fry    | 60     | 4 | [:peel_garlic]
  reduce_sauce     | "Reduce the sauce"    | "tomato sauce"      | :simmer | 2400   | 0 | [:crush_tomatoes]

  // White sauce
  melt_butter      | "Melt the butter"     | "melted butter"     | :fry    | 45     | 1 | []
  whisk_milk       | "Whisk in the milk"   | "thin sauce"        | :pour   | 75     | 3 | [:melt_butter]
  thicken_sauce    | "Let it bubble"       | "white sauce"       | :simmer | 90     | 0 | [:whisk_milk]

  // Custard
  split_vanilla    | "Split the vanilla"   | "vanilla seeds"     | :chop   | 30     | 3 | []
  whisk_yolks      | "Whisk the yolks"     | "thin custard"      | :mix    | 75     | 3 | [:split_vanilla]
  thicken_custard  | "Let it thicken"      | "custard"           | :simmer | 600    | 0 | [:whisk_yolks]

  // Meringue
  whip_whites      | "Whip the whites"     | "stiff peaks"       | :mix    | 90     | 2 | []
  upturn_bowl      | "Upturn the bowl"     | "meringue"          | :upturn | 30     | 5 | [:whip_whites]

  // Sponge
  line_tin         | "Grease the tin"      | "greased tin"       | :weigh  | 45     | 1 | []
  fold_sponge      | "Fold the batter"     | "sponge batter"     | :mix    | 75     | 3 | [:line_tin]
  bake_sponge      | "Bake the sponge"     | "sponge"            | :bake   | 2700   | 0 | [:fold_sponge]

  // Steak and ale pie
  trim_beef        | "Trim the beef"       | "trimmed beef"      | :chop   | 60     | 1 | []
  sear_beef        | "Sear the beef"       | "seared beef"       | :fry    | 75     | 4 | [:trim_beef]
  slice_onions     | "Slice the onions"    | "sliced onions"     | :chop   | 45     | 3 | []
  pour_ale         | "Pour in the ale"     | "beef in ale"       | :pour   | 45     | 4 | [:sear_beef, :slice_onions]
  braise_beef      | "Braise slowly"       | "braised beef"      | :bake   | 5400   | 0 | [:pour_ale]
  cool_filling     | "Cool the filling"    | "pie filling"       | :rest   | 6600   | 0 | [:braise_beef]
  crimp_pie        | "Fill and crimp"      | "unbaked pie"       | :dress  | 75     | 4 | [:roll_pastry, :cool_filling]
  bake_pie         | "Bake the pie"        | "baked pie"         | :bake   | 3660   | 0 | [:crimp_pie]

  // Omelette
  crack_eggs       | "Crack the eggs"      | "cracked eggs"      | :mix    | 45     | 3 | []
  grate_cheese     | "Grate the cheese"    | "grated cheese"     | :chop   | 60     | 1 | []
  swirl_eggs       | "Swirl in the pan"    | "runny omelette"    | :fry    | 45     | 3 | [:crack_eggs, :grate_cheese]
  set_omelette     | "Let it set"          | "flat omelette"     | :simmer | 60     | 0 | [:swirl_eggs]
  fold_omelette    | "Fold it over"        | "folded omelette"   | :fry    | 30     | 4 | [:set_omelette]

  // Jam tarts
  stamp_rounds     | "Stamp out rounds"    | "pastry rounds"     | :roll   | 45     | 3 | [:roll_pastry]
  spoon_jam        | "Dollop the jam"      | "unbaked tarts"     | :dress  | 60     | 4 | [:stamp_rounds]
  bake_tarts       | "Bake the tarts"      | "baked tarts"       | :bake   | 900    | 0 | [:spoon_jam]

  // Spaghetti
  salt_water       | "Salt the water"      | "pot of pasta"      | :pour   | 30     | 2 | []
  boil_pasta       | "Boil the pasta"      | "boiled pasta"      | :simmer | 480    | 0 | [:salt_water]
  toss_pasta       | "Toss it together"    | "sauced pasta"      | :fry    | 60     | 4 | [:reduce_sauce, :boil_pasta]
  tear_basil       | "Tear the basil"      | "plated spaghetti"  | :dress  | 45     | 3 | [:toss_pasta]

  // Pancakes
  sift_flour       | "Sift the flour"      | "sifted flour"      | :weigh  | 45     | 1 | []
  whisk_batter     | "Whisk the batter"    | "fresh batter"      | :mix    | 75     | 2 | [:sift_flour]
  rest_batter      | "Rest the batter"     | "rested batter"     | :rest   | 1800   | 0 | [:whisk_batter]
  ladle_batter     | "Ladle it in"         | "wet pancake"       | :pour   | 45     | 3 | [:rest_batter]
  brown_pancake    | "Wait for bubbles"    | "half-done pancake" | :simmer | 75     | 0 | [:ladle_batter]
  flip_pancake     | "Flip it"             | "pancake stack"     | :fry    | 45     | 5 | [:brown_pancake]

  // Pizza
  knead_dough      | "Knead the dough"     | "kneaded dough"     | :roll   | 90     | 2 | []
  prove_dough      | "Let it rise"         | "risen dough"       | :rest   | 7200   | 0 | [:knead_dough]
  spin_dough       | "Spin the dough"      | "pizza base"        | :spin   | 60     | 5 | [:prove_dough]
  top_pizza        | "Scatter toppings"    | "unbaked pizza"     | :dress  | 75     | 4 | [:reduce_sauce, :spin_dough]
  bake_pizza       | "Bake the pizza"      | "baked pizza"       | :bake   | 1200   | 0 | [:top_pizza]

  // Macaroni cheese
  stir_macaroni    | "Stir till stringy"   | "cheesy pasta"      | :mix    | 75     | 4 | [:thicken_sauce, :grate_cheese, :boil_pasta]
  crumb_macaroni   | "Top with crumbs"     | "topped macaroni"   | :dress  | 45     | 4 | [:stir_macaroni]
  bake_macaroni    | "Brown the top"       | "baked macaroni"    | :bake   | 1800   | 0 | [:crumb_macaroni]

  // Apple crumble
  peel_apples      | "Peel in one go"      | "peeled apples"     | :chop   | 60     | 4 | []
  rub_crumble      | "Heap on crumble"     | "unbaked crumble"   | :dress  | 60     | 3 | [:peel_apples]
  bake_crumble     | "Bake the crumble"    | "baked crumble"     | :bake   | 2700   | 0 | [:rub_crumble]
  drown_crumble    | "Drown it in custard" | "drowned crumble"   | :pour   | 45     | 5 | [:bake_crumble, :thicken_custard]

  // Lemon meringue pie
  bake_blind       | "Bake it blind"       | "pastry case"       | :bake   | 1500   | 0 | [:roll_pastry]
  zest_lemons      | "Zest the lemons"     | "lemon zest"        | :chop   | 45     | 2 | []
  stir_curd        | "Stir the curd"       | "lemon curd"        | :mix    | 60     | 3 | [:zest_lemons]
  pile_meringue    | "Pile it high"        | "pale lemon pie"    | :dress  | 75     | 5 | [:bake_blind, :stir_curd, :upturn_bowl]
  brown_meringue   | "Brown the peaks"     | "lemon pie"         | :bake   | 2400   | 0 | [:pile_meringue]

  // Lasagne
  brown_mince      | "Add sizzling beef"   | "raw ragù"          | :fry    | 60     | 4 | [:reduce_sauce]
  stew_ragu        | "Stew the ragù"       | "ragù"              | :simmer | 7200   | 0 | [:brown_mince]
  crank_sheets     | "Crank out pasta"     | "pasta sheets"      | :roll   | 90     | 4 | []
  layer_lasagne    | "Build the layers"    | "unbaked lasagne"   | :dress  | 90     | 4 | [:stew_ragu, :thicken_sauce, :crank_sheets]
  bake_lasagne     | "Bake the lasagne"    | "baked lasagne"     | :bake   | 3600   | 0 | [:layer_lasagne]

  // Trifle
  soak_sponge      | "Splash on brandy"    | "tipsy sponge"      | :pour   | 45     | 5 | [:bake_sponge]
  layer_trifle     | "Layer it up"         | "runny trifle"      | :dress  | 75     | 4 | [:soak_sponge, :thicken_custard]
  set_trifle       | "Leave it to set"     | "set trifle"        | :rest   | 10_800 | 0 | [:layer_trifle]
  pipe_cream       | "Pipe the cream"      | "finished trifle"   | :dress  | 60     | 4 | [:set_trifle]

  // Soufflé
  fold_souffle     | "Fold very gently"    | "soufflé mixture"   | :mix    | 75     | 4 | [:thicken_sauce, :grate_cheese, :upturn_bowl]
  bake_souffle     | "Bake, and pray"      | "risen soufflé"     | :bake   | 2100   | 0 | [:fold_souffle]
  wobble_souffle   | "Show off the wobble" | "proud soufflé"     | :dress  | 30     | 5 | [:bake_souffle]

  // Beef Wellington
  sear_fillet      | "Flame the fillet"    | "seared fillet"     | :flame  | 75     | 5 | []
  mince_mushrooms  | "Mince mushrooms"     | "mushroom paste"    | :chop   | 75     | 2 | []
  wrap_fillet      | "Wrap it tightly"     | "wrapped fillet"    | :roll   | 75     | 4 | [:roll_pastry, :sear_fillet, :mince_mushrooms]
  firm_parcel      | "Chill the parcel"    | "chilled parcel"    | :rest   | 3600   | 0 | [:wrap_fillet]
  cut_lattice      | "Lay the lattice"     | "latticed parcel"   | :dress  | 60     | 5 | [:firm_parcel]
  roast_wellington | "Roast it"            | "roast Wellington"  | :bake   | 3600   | 0 | [:cut_lattice]

  // Baked Alaska
  freeze_custard   | "Freeze it solid"     | "ice cream"         | :rest   | 18_000 | 0 | [:thicken_custard]
  build_dome       | "Build the dome"      | "snowy dome"        | :dress  | 90     | 4 | [:bake_sponge, :freeze_custard, :upturn_bowl]
  flame_alaska     | "Set fire to it"      | "toasted Alaska"    | :flame  | 60     | 5 | [:build_dome]

  // Croquembouche
  beat_choux       | "Beat the choux"      | "choux paste"       | :mix    | 75     | 2 | []
  pipe_buns        | "Pipe sixty buns"     | "unbaked buns"      | :dress  | 75     | 3 | [:beat_choux]
  bake_buns        | "Bake the buns"       | "choux buns"        | :bake   | 5400   | 0 | [:pipe_buns]
  fill_buns        | "Fill every last one" | "filled buns"       | :dress  | 120    | 1 | [:bake_buns, :thicken_custard]
  swirl_caramel    | "Swirl the caramel"   | "caramel"           | :fry    | 60     | 4 | []
  stack_tower      | "Stack the tower"     | "bun tower"         | :dress  | 120    | 5 | [:fill_buns, :swirl_caramel]
}

pub Step is Json

pub fn Step.is_wait(self) -> Bool { @action.station != :hands }

// Everything that has to be done to get this far from raw ingredients, in cooking order.
pub fn Step.from_scratch(self) -> [Step] { histories[Int(self)] }

// The build works these out, which keeps the recursion out of the page and its proofs.
const histories: List<List<Step>> = Step.all.map(history)

fn history(step: Step) -> List<Step> { step.needs.flat_map(history) + [step] }

// A history has its own step, and whatever any step in it needs.
pub proof fn histories_are_whole() { claim are_histories_whole }

const are_histories_whole: Bool = Step.all.all(last => {
  steps = last.from_scratch()
  steps.has(last) and steps.all(step => step.needs.all(input => steps.has(input)))
})
