// What goes into each step.
import ./ingredients { Ingredient }
import ./steps { Step }

// No recipe calls for more than a few kilos of anything.
pub type Amount = Int where 0 <= it <= 5000

// The ingredients that are added at a step, in each one's own unit.
pub table added_at(step: Step) -> List<(Ingredient, Amount)> {
  :weigh_flour    => [(:flour, 300)]
  :rub_pastry     => [(:butter, 150)]
  :peel_garlic    => [(:garlic, 3)]
  :crush_tomatoes => [(:tomatoes, 8)]
  :trim_beef      => [(:beef, 500)]
  :slice_onions   => [(:onions, 2)]
  :pour_ale       => [(:ale, 330)]
  :crimp_pie      => [(:eggs, 1)]
  :crack_eggs     => [(:eggs, 4)]
  :grate_cheese   => [(:cheese, 150)]
  :swirl_eggs     => [(:butter, 25)]
  :spoon_jam      => [(:jam, 200)]
  :salt_water     => [(:pasta, 400)]
  :tear_basil     => [(:herbs, 20)]
  :sift_flour     => [(:flour, 200)]
  :whisk_batter   => [(:eggs, 3), (:milk, 500)]
  :ladle_batter   => [(:butter, 25)]
  else            => []
}

// How much of an ingredient is added at this one step.
pub fn amount_at(step: Step, ingredient: Ingredient) -> Amount {
  if added_at(step).first_where(added => added.0 == ingredient) is some(added) {
    added.1
  } else {
    0
  }
}

// How much of an ingredient is in one copy that's been prepared as far as this step.
pub fn amount_in_copy(step: Step, ingredient: Ingredient) -> Amount {
  copy_amounts[Int(step) * Ingredient.all.size + Int(ingredient)]
}

const copy_amounts: List<Amount> =
  Step.all.flat_map(step => Ingredient.all.map(it => add_up(step, it)))

fn add_up(step: Step, ingredient: Ingredient) -> Amount {
  step.from_scratch().sum(earlier => amount_at(earlier, ingredient))
}
