import ./broadcast { channel_fee }
import ./course { Course }
import ./rundown { script }
import ./samples { menu_of, small_kitchen }

fn pie_bill(larder: Larder) -> Bill { Bill(script(menu_of([:pie])), small_kitchen, larder, 1) }

fn bought(bill: Bill) -> List<Text> {
  lines = bill.purchases.filter(line => line.needed > 0)
  lines.map(line => "{line.ingredient.name} {line.needed} in {line.packs()}")
}

test "one pie on air, with its three copies, takes three pies' worth of pastry and filling" {
  bill = pie_bill(Map())
  expect bought(bill) == [
    "flour 900 in 2", "butter 450 in 2", "eggs 2 in 1", "beef 1500 in 3", "onions 6 in 2",
    "ale 990 in 2",
  ]
  expect bill.groceries() == 300 + 600 + 250 + 2700 + 200 + 600
  expect bill.total() == 4650 + 1200
}

test "leftovers that keep go in the larder, and are used before anything is bought" {
  larder = pie_bill(Map()).larder_afterward()
  expect larder.map((ingredient, amount) => "{ingredient.name} {amount}")
    == ["flour 100", "butter 50"]

  var stocked: Larder = Map()
  stocked[:flour] = 400
  stocked[:butter] = 1000
  expect bought(pie_bill(stocked))[..2] == ["flour 900 in 1", "butter 450 in 0"]
  expect pie_bill(stocked).larder_afterward().values() == [550]
}

test "only new ovens are charged for, and leaving one idle earns nothing" {
  expect Bill([], Kitchen { ovens: 3, assistants: 2 }, Map(), 2).total() == 4000 + 2400
  expect Bill([], Kitchen { ovens: 1, assistants: 0 }, Map(), 2).total() == 0
}

expect worth_of_copy(:chill_pastry) == 90 + 180

test "the channel's fee covers an omelette, whatever the show has" (larder: Larder, ovens: Ovens) {
  bill = Bill(script([Course { dish: :omelette }]), Kitchen { ovens, assistants: 0 }, larder, ovens)
  expect bill.total() <= channel_fee
}
