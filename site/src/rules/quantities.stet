// What goes into each step.
import ./ingredients { Ingredient }
import ./steps { Step }

// No recipe calls for more than a few kilos of anything.
pub type Amount = Int where 0 <= it <= 5000

// The ingredients that are added at a step, in each one's own unit.
pub table added_at(step: Step) -> List<(Ingredient, Amount)> {
  :weigh_flour     => [(:flour, 300)]
  :rub_pastry      => [(:butter, 150)]
  :peel_garlic     => [(:garlic, 3)]
  :crush_tomatoes  => [(:tomatoes, 8)]
  :trim_beef       => [(:beef, 500)]
  :slice_onions    => [(:onions, 2)]
  :pour_ale        => [(:ale, 330)]
  :crimp_pie       => [(:eggs, 1)]
  :crack_eggs      => [(:eggs, 4)]
  :grate_cheese    => [(:cheese, 150)]
  :swirl_eggs      => [(:butter, 25)]
  :spoon_jam       => [(:jam, 200)]
  :salt_water      => [(:pasta, 400)]
  :tear_basil      => [(:herbs, 20)]
  :sift_flour      => [(:flour, 200)]
  :whisk_batter    => [(:eggs, 3), (:milk, 500)]
  :ladle_batter    => [(:butter, 25)]
  :melt_butter     => [(:butter, 50), (:flour, 50)]
  :whisk_milk      => [(:milk, 600)]
  :split_vanilla   => [(:vanilla, 1)]
  :whisk_yolks     => [(:eggs, 4), (:cream, 300), (:sugar, 100)]
  :whip_whites     => [(:eggs, 5)]
  :line_tin        => [(:butter, 25)]
  :fold_sponge     => [(:eggs, 3), (:flour, 175), (:sugar, 175), (:butter, 150)]
  :knead_dough     => [(:flour, 500)]
  :top_pizza       => [(:cheese, 250), (:herbs, 10), (:mushrooms, 100)]
  :crumb_macaroni  => [(:cheese, 50), (:herbs, 10)]
  :peel_apples     => [(:apples, 6)]
  :rub_crumble     => [(:flour, 200), (:butter, 125), (:sugar, 125)]
  :zest_lemons     => [(:lemons, 4)]
  :stir_curd       => [(:eggs, 3), (:sugar, 150), (:butter, 75)]
  :pile_meringue   => [(:sugar, 200)]
  :brown_mince     => [(:beef, 750), (:onions, 1)]
  :crank_sheets    => [(:flour, 300), (:eggs, 3)]
  :layer_lasagne   => [(:cheese, 200)]
  :soak_sponge     => [(:brandy, 100)]
  :layer_trifle    => [(:berries, 400), (:jam, 100)]
  :pipe_cream      => [(:cream, 450)]
  :sear_fillet     => [(:fillet, 800), (:brandy, 50)]
  :mince_mushrooms => [(:mushrooms, 500), (:herbs, 10)]
  :cut_lattice     => [(:eggs, 1)]
  :freeze_custard  => [(:cream, 600), (:berries, 400)]
  :build_dome      => [(:sugar, 250)]
  :flame_alaska    => [(:brandy, 200)]
  :beat_choux      => [(:flour, 400), (:butter, 350), (:eggs, 12)]
  :fill_buns       => [(:cream, 900)]
  :swirl_caramel   => [(:sugar, 750)]
  else             => []
}

// How much of an ingredient is added at this one step.
pub fn amount_at(step: Step, ingredient: Ingredient) -> Amount {
  if added_at(step).first_where(added => added.0 == ingredient) is some(added) {
    added.1
  } else {
    0
  }
}

// How much of an ingredient is in one copy that's been prepared as far as this step.
pub fn amount_in_copy(step: Step, ingredient: Ingredient) -> Amount {
  copy_amounts[Int(step) * Ingredient.all.size + Int(ingredient)]
}

const copy_amounts: List<Amount> =
  Step.all.flat_map(step => Ingredient.all.map(it => add_up(step, it)))

fn add_up(step: Step, ingredient: Ingredient) -> Amount {
  step.from_scratch().sum(earlier => amount_at(earlier, ingredient))
}

// A copy holds what's added at its last step, and everything in each branch that leads there.
pub proof fn copies_are_full() { claim are_copies_full }

const are_copies_full: Bool = Step.all.all(step => Ingredient.all.all(it => {
  amount_in_copy(step, it)
    == amount_at(step, it) + step.needs.sum(input => amount_in_copy(input, it))
}))
