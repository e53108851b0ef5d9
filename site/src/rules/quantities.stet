// What goes into each step.
import ./ingredients { Ingredient }
import ./steps { Step }

// The ingredients that are added at a step, in each one's own unit.
pub table added_at(step: Step) -> List<(Ingredient, u16)> {
  :weigh_flour    => [(:flour, 300)]
  :rub_pastry     => [(:butter, 150)]
  :peel_garlic    => [(:garlic, 3)]
  :crush_tomatoes => [(:tomatoes, 8)]
  :trim_beef      => [(:beef, 500)]
  :slice_onions   => [(:onions, 2)]
  :pour_ale       => [(:ale, 330)]
  :crimp_pie      => [(:eggs, 1)]
  :crack_eggs     => [(:eggs, 4)]
  :grate_cheese   => [(:cheese, 150)]
  :swirl_eggs     => [(:butter, 25)]
  :spoon_jam      => [(:jam, 200)]
  :salt_water     => [(:pasta, 400)]
  :tear_basil     => [(:herbs, 20)]
  :sift_flour     => [(:flour, 200)]
  :whisk_batter   => [(:eggs, 3), (:milk, 500)]
  :ladle_batter   => [(:butter, 25)]
  else            => []
}

// How much of an ingredient is added at this one step.
pub fn amount_at(step: Step, ingredient: Ingredient) -> Int {
  added_at(step).sum(((added, amount)) => if added == ingredient { Int(amount) } else { 0 })
}

// How much of an ingredient is in one copy that's been prepared as far as this step.
pub fn amount_in_copy(step: Step, ingredient: Ingredient) -> Int {
  step.from_scratch().sum(earlier => amount_at(earlier, ingredient))
}
