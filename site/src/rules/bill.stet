// What an episode costs, in pence.
import json { Json }
import ./course { Scene }
import ./ingredients { Ingredient }
import ./quantities { amount_at, amount_in_copy }
import ./steps { Step }
import ./timetable { Kitchen, Ovens }

pub const oven_price = 4000
pub const assistant_wage = 1200

pub type Pence = u32
pub type Larder = Map<Ingredient, Size>

pub spec fn stock(larder: Larder, ingredient: Ingredient) -> Int { larder.get(ingredient) else 0 }

// No spare pack is ever bought, so what's carried over is less than a pack of something that keeps.
pub spec fn is_leftover(ingredient: Ingredient, amount: Int) -> Bool {
  amount == 0 or (ingredient.keeps and amount < ingredient.pack)
}

// A step on air uses what's added at that step. A reveal uses a whole copy, which shares nothing
// with what the host has made or with any other copy.
pub fn consumed(scene: Scene, ingredient: Ingredient) -> Int {
  claim result >= 0
  claim if scene is :reveal(_, step) { result == amount_in_copy(step, ingredient) }
  claim if scene is :cook(_, step, _) { result == amount_at(step, ingredient) }
  claim result == 0 or scene is :cook(_, _, _) | :reveal(_, _)

  match scene {
    :cook(_, step, _) => amount_at(step, ingredient)
    :reveal(_, step) => amount_in_copy(step, ingredient)
    else => 0
  }
}

// One line of the shopping list.
pub data Purchase is Json { key ingredient: Ingredient, needed: Size, in_larder: Size }

pub fn Purchase.packs(self) -> Int {
  // There's enough to cook with, and no pack is bought that isn't needed.
  claim result >= 0 and @in_larder + result * @ingredient.pack >= @needed
  claim result == 0 or @in_larder + (result - 1) * @ingredient.pack < @needed

  if @needed <= @in_larder { 0 } else { (@needed - @in_larder).ceil_div(@ingredient.pack) }
}

pub fn Purchase.cost(self) -> Int { @packs() * @ingredient.price }

// What goes back in the larder afterward.
pub fn Purchase.kept(self) -> Size {
  claim result + @needed <= @in_larder + @packs() * @ingredient.pack
  claim if @ingredient.keeps {
    result + @needed == @in_larder + @packs() * @ingredient.pack
  } else {
    result == 0
  }

  if @ingredient.keeps { @in_larder + @packs() * @ingredient.pack - @needed } else { 0 }
}

// Ovens are bought for good, and assistants are hired by the episode.
pub data Bill is Json { purchases: List<Purchase>, ovens_owned: Ovens, kitchen: Kitchen }

pub fn Bill.new(scenes: [Scene], kitchen: Kitchen, larder: Larder, ovens_owned: Ovens) -> Bill {
  claim result.covers(scenes) and result.kitchen == kitchen and result.ovens_owned == ovens_owned
  claim every line in result.purchases { line.in_larder == stock(larder, line.ingredient) }

  purchases = Ingredient.all.map(ingredient => Purchase {
    ingredient,
    needed: scenes.sum(scene => consumed(scene, ingredient)),
    in_larder: larder.get(ingredient) else 0,
  })

  Bill { purchases, ovens_owned, kitchen }
}

// Whether every ingredient has a line, for all that these scenes consume between them.
pub fn Bill.covers(self, scenes: [Scene]) -> Bool {
  // Nothing is cooked with that was neither in the larder nor bought.
  claim if result {
    every ingredient in Ingredient.all {
      any line in @purchases {
        line.ingredient == ingredient
          and line.in_larder + line.packs() * ingredient.pack
            >= scenes.sum(scene => consumed(scene, ingredient))
      }
    }
  }

  @purchases.map(line => line.ingredient) == Ingredient.all
    and @purchases.all(line => line.needed == scenes.sum(scene => consumed(scene, line.ingredient)))
}

pub fn Bill.groceries(self) -> Int { @purchases.sum(line => line.cost()) }

pub fn Bill.wages(self) -> Int { @kitchen.assistants * assistant_wage }

pub fn Bill.new_ovens(self) -> Int { max(@kitchen.ovens - @ovens_owned, 0) * oven_price }

pub fn Bill.total(self) -> Int {
  claim result == @amount_due()

  @groceries() + @wages() + @new_ovens()
}

// Every pack, assistant and new oven is charged for once, and nothing else is.
pub spec fn Bill.amount_due(self) -> Int {
  @purchases.sum(line => line.packs() * line.ingredient.price)
    + @kitchen.assistants * assistant_wage
    + max(@kitchen.ovens - @ovens_owned, 0) * oven_price
}

pub fn Bill.larder_afterward(self) -> Larder {
  claim if @purchases.map(line => line.ingredient) == Ingredient.all {
    every line in @purchases { stock(result, line.ingredient) == line.kept() }
  }

  claim if every line in @purchases { is_leftover(line.ingredient, line.in_larder) } {
    every ingredient, amount in result { is_leftover(ingredient, amount) }
  }

  Map.of(@purchases.filter(line => line.kept() > 0), line => (line.ingredient, line.kept()))
}

// Of what keeps, the larder has what it had, plus what was bought, less what the scenes used. It
// has nothing else.
pub spec fn Bill.restocks(self, was: Larder, scenes: [Scene], now: Larder) -> Bool {
  opaque

  every line in @purchases {
    it = line.ingredient
    left = stock(was, it) + line.packs() * it.pack - scenes.sum(scene => consumed(scene, it))
    stock(now, it) == if it.keeps { left } else { 0 }
  }
}

pub proof fn leftovers_add_up(bill: Bill, was: Larder, scenes: [Scene], now: Larder) {
  require bill.covers(scenes)
  require every line in bill.purchases { stock(was, line.ingredient) == line.in_larder }
  require every line in bill.purchases { stock(now, line.ingredient) == line.kept() }

  claim bill.restocks(was, scenes, now)
}

// Whether this bill counts on nothing but leftovers, and leaves the show with this larder and
// ovens.
pub spec fn Bill.leaves(self, larder: Larder, ovens: Ovens) -> Bool {
  ovens == max(@ovens_owned, @kitchen.ovens) and every line in @purchases {
    is_leftover(line.ingredient, line.in_larder) and stock(larder, line.ingredient) == line.kept()
  }
}

// What the ingredients in a copy are worth. It's a guide, since the bill is for whole packs.
pub fn worth_of_copy(step: Step) -> Int {
  Ingredient.all.sum(it => amount_in_copy(step, it) * it.price / it.pack)
}
