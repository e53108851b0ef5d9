import ./ingredients { Ingredient }
import ./quantities { added_at, amount_at, amount_in_copy }

expect Dish.pie.real_seconds() == 6 * 60 * 60
expect Dish.pie.bases() == [:shortcrust] and Dish.tarts.bases() == [:shortcrust]
expect Dish.omelette.bases() == [:cheese] and Dish.pancakes.bases().is_empty()

test "a recipe lists each step once, after the steps that it needs" {
  steps = each(Dish.all).steps()
  for at, step in steps {
    expect not steps[..at].has(step)
    expect step.needs.all(input => steps[..at].has(input))
  }
}

test "every step is in a recipe, and none makes something out of nothing" {
  for step in Step.all {
    expect Dish.all.any(dish => dish.steps().has(step))
    expect not step.needs.is_empty() or not added_at(step).is_empty()
  }
}

test "a step uses just what its recipe lists" {
  for step in Step.all {
    for ingredient in Ingredient.all {
      listed = added_at(step).filter(added => added.0 == ingredient).sum(added => added.1)
      expect amount_at(step, ingredient) == listed
    }
  }
}

test "waits have no stars, and other steps have from one to five" {
  for step in Step.all {
    expect if step.is_wait() { step.stars == 0 } else { 1 <= step.stars <= 5 }
  }
}

test "a copy holds the ingredients of every branch that leads to it, and no others" {
  expect amount_in_copy(:bake_pie, :flour) == 300 and amount_in_copy(:bake_pie, :beef) == 500
  expect amount_in_copy(:cool_filling, :flour) == 0 and amount_in_copy(:cool_filling, :ale) == 330
}

test "every base is shared, and every shared step is part of a base" {
  for base in Base.all { expect Dish.all.count(dish => dish.bases().has(base)) >= 2 }
  for step in Step.all {
    is_shared = Dish.all.count(dish => dish.steps().has(step)) >= 2
    expect is_shared == Base.all.any(base => base.last.from_scratch().has(step))
  }
}

test "each better slot adds to the cookbook" {
  expect Slot.all.map(slot => Dish.all.count(dish => dish.is_unlocked(slot))) == [5, 9, 12, 15]
}
