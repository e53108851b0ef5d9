// The quick way to put chores in order. It takes whatever can start soonest, and of those whatever
// the most is waiting on.
import ../course { DishCopy }
import ../timetable { Kitchen }
import ./chores { Chore, Lanes, copies_by_dish, places }

// The chores in the order that they start, and when the last of them ends.
pub data Attempt { order: List<Size>, finish: Int }

// Tries each of the rankings, and gives the attempt that's first to finish.
pub fn rule_of_thumb(chores: [Chore], rankings: [List<Size>], in_use: Kitchen) -> Attempt {
  attempts = rankings.map(ranks => hand_out(chores, ranks, in_use))
  attempts.min_by(attempt => attempt.finish) else panic("every menu has an order")
}

// Takes whatever can start soonest, and of those the first in rank.
fn hand_out(chores: [Chore], ranks: [Size], in_use: Kitchen) -> Attempt {
  var attempt = Attempt { order: [], finish: 0 }, lanes = Lanes(in_use)
  var inputs_left = chores.map(chore => chore.inputs.size), fed_at = List.filled(chores.size, 0)
  var ready = places(chores).filter(at => inputs_left[at] == 0)
  loop {
    // Comparing pairs would be plainer, but is slower in a browser.
    next = ready.min_by(at => {
      max(fed_at[at], lanes.soonest(chores[at].station)) * chores.size + ranks[at]
    }) else return attempt

    chore = chores[next]
    end = max(fed_at[next], lanes.soonest(chore.station)) + chore.seconds
    ready.retain(at => at != next)
    lanes.occupy(chore.station, end)
    attempt.order.push(next)
    attempt.finish = max(attempt.finish, end)
    for output in chore.outputs {
      fed_at[output] = max(fed_at[output], end)
      inputs_left[output] -= 1
      if inputs_left[output] == 0 { ready.push(output) }
    }
  }
}

// A ranking gives each chore a rank, beginning with the one that the most is waiting on. Ties go to
// the earlier dish, so there's a ranking for each order of the dishes, of which five have 120.
pub fn rankings_for(chores: [Chore], copies: [DishCopy]) -> List<List<Size>> {
  var rankings = List<List<Size>>()
  for numbers in in_every_order(copies_by_dish(copies)) {
    steps = numbers.flat_map(number => copies[number].step.from_scratch())
    keys = chores.map(chore => {
      step_place = steps.find(chore.batch.step) else panic("some copy needs each step")
      copy_place = numbers.find(chore.batch.copies[0]) else panic("every copy is in each order")
      (-chore.lead, step_place, copy_place)
    })

    var ranks = List.filled(chores.size, Size(0))
    for rank, chore in places(chores).sorted_by(at => keys[at]) { ranks[chore] = rank }

    if not rankings.has(ranks) { rankings.push(ranks) }
  }

  rankings
}

// Each way of putting these lists end to end.
fn in_every_order(lists: [List<Size>]) -> List<List<Size>> {
  if lists.is_empty() { return [[]] }
  var orders = List<List<Size>>()
  for at, first in lists {
    for rest in in_every_order(lists[..at] + lists[at + 1..]) { orders.push(first + rest) }
  }

  orders
}
