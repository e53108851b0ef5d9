// The commissions that are still to come, from the top down.
import random
import ./commissions { Commission }
import ./slots { Slot }

const max_offers = 3

pub fn shuffled(seed: Int) -> List<Commission> {
  var deck: List<Commission> = Commission.all, rng = random.new(seed)
  rng.shuffle(edit deck)
  deck
}

// The top three that the slot allows, or as many as there are.
pub fn offers(deck: [Commission], slot: Slot) -> List<Commission> {
  allowed = deck.filter(it => Int(it.slot) <= Int(slot))
  allowed[..min(allowed.size, max_offers)]
}

// The commission that was taken is gone, the other offers go to the bottom, and the rest stay put.
pub fn after_offering(
  deck: [Commission],
  offered: [Commission],
  taken: Commission?,
) -> List<Commission> {
  deck.filter(it => not offered.has(it)) + offered.filter(it => it != taken)
}
