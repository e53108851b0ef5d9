test "a shuffled deck has each commission once" (seed: Int) {
  expect shuffled(seed).sorted_by(it => Int(it)) == Commission.all
}

test "any commission can come out on top" {
  expect Set.of(List.filled_by(200, seed => shuffled(seed)[0])).size == 10
}

test "the offers are the top three that the slot allows, or as many as remain" {
  deck = [Commission.banquet, :meringue, :italian, :thrift]
  expect Slot.all.map(slot => commissions_on_offer(deck, slot).map(it => it.name).join(" "))
    == ["thrift", "italian thrift", "meringue italian thrift", "banquet meringue italian"]
  expect commissions_on_offer([:banquet], :evening).is_empty()
}

test "the offers that weren't taken go to the bottom, and the rest stay put" {
  deck = [Commission.pastry, :banquet, :thrift, :full_table, :masterclass]
  offered = commissions_on_offer(deck, :teatime)
  expect after_offering(deck, offered, :thrift) == [:banquet, :masterclass, :pastry, :full_table]
  expect after_offering(deck, offered, none)
    == [:banquet, :masterclass, :pastry, :thrift, :full_table]
}
