// The commissions that are still to come, from the top down.
import random
import ./commissions { Commission }
import ./slots { Slot }

const max_on_offer = 3

pub fn shuffled(seed: Int) -> List<Commission> {
  claim every commission in Commission.all { result.count(it => it == commission) == 1 }

  var deck: List<Commission> = Commission.all, rng = random.new(seed)
  rng.shuffle(edit deck)
  deck
}

// The top three that the slot allows, or as many as there are.
pub fn commissions_on_offer(deck: [Commission], slot: Slot) -> List<Commission> {
  spec in_reach = deck.filter(it => Int(it.slot) <= Int(slot))
  claim result == in_reach[..min(in_reach.size, 3)]
  claim every commission: Commission {
    result.count(it => it == commission) <= deck.count(it => it == commission)
  }

  allowed = deck.filter(it => Int(it.slot) <= Int(slot))
  allowed[..min(allowed.size, max_on_offer)]
}

// The commission that was taken is gone, the other offers go to the bottom, and the rest stay put.
pub fn after_offering(
  deck: [Commission],
  offered: [Commission],
  taken: Commission?,
) -> List<Commission> {
  deck.filter(it => not offered.has(it)) + offered.filter(it => it != taken)
}

// No other commission is lost from the deck, and none is doubled.
pub proof fn only_the_taken_one_leaves(
  deck: [Commission],
  offered: [Commission],
  taken: Commission?,
) {
  require every card: Commission {
    offered.count(it => it == card) <= deck.count(it => it == card) <= 1
  }

  require if taken is some(card) { offered.has(card) }

  claim every card: Commission {
    after_offering(deck, offered, taken).count(it => it == card)
        + (if taken == card { 1 } else { 0 })
      == deck.count(it => it == card)
  }
}
