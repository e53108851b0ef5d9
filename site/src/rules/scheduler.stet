// The floor manager, who hands out the backstage work. This only proposes. A Timetable can't hold a
// clash, and each copy is checked against it before a broadcast.
import ./chores { Chore, Lanes, chores_for, copies_by_dish, places }
import ./course { Double }
import ./search { might_finish, search }
import ./timetable { Batch, Kitchen, Timetable, prep_seconds }

// The search gives up on a kitchen after this many tries. README.md says how often that's too soon.
const max_tries = 2000

// The chores in the order that they start, and when the last of them ends.
data Attempt { order: List<Size>, finish: Int }

// The rule of thumb and the search can both do worse with more help. So this also tries leaving
// some of the kitchen idle, and paying for an oven or an assistant never makes the copies later.
pub fn schedule(doubles: [Double], kitchen: Kitchen) -> Timetable {
  claim result.kitchen == kitchen

  // Every recipe begins with work for a pair of hands.
  if kitchen.assistants == 0 { return Timetable(kitchen) }

  chores = chores_for(doubles)
  rankings = rankings_for(chores, doubles)
  var best = book_all(chores, order_for(chores, rankings, kitchen), kitchen, kitchen)
  for ovens in 1..=kitchen.ovens {
    for assistants in 1..=kitchen.assistants {
      in_use = Kitchen { ovens, assistants }
      if in_use == kitchen or not might_finish(chores, in_use, best.finish() - 1) { continue }
      tried = book_all(chores, order_for(chores, rankings, in_use), kitchen, in_use)
      if tried.finish() < best.finish() { best = tried }
    }
  }

  best
}

fn order_for(chores: [Chore], rankings: [List<Size>], in_use: Kitchen) -> List<Size> {
  attempts = rankings.map(ranks => hand_out(chores, ranks, in_use))
  best = attempts.min_by(attempt => attempt.finish) else panic("every menu has an order")
  if best.finish <= prep_seconds { return best.order }
  if search(chores, in_use, max_tries) is :ready(order) { order } else { best.order }
}

// A ranking gives each chore a rank, beginning with the one that the most is waiting on. Ties go to
// the earlier dish, so there's a ranking for each order of the dishes, of which five have 120.
fn rankings_for(chores: [Chore], doubles: [Double]) -> List<List<Size>> {
  var rankings = List<List<Size>>()
  for numbers in in_every_order(copies_by_dish(doubles)) {
    steps = numbers.flat_map(number => doubles[number].step.from_scratch())
    keys = chores.map(chore => {
      step_place = steps.find(chore.batch.step) else panic("some copy needs each step")
      copy_place = numbers.find(chore.batch.copies[0]) else panic("every copy is in each order")
      (-chore.lead, step_place, copy_place)
    })

    var ranks = List.filled(chores.size, Size(0))
    for rank, chore in places(chores).sorted_by(at => keys[at]) { ranks[chore] = rank }

    if not rankings.has(ranks) { rankings.push(ranks) }
  }

  rankings
}

// Each way of putting these lists end to end.
fn in_every_order(lists: [List<Size>]) -> List<List<Size>> {
  if lists.is_empty() { return [[]] }
  var orders = List<List<Size>>()
  for at, first in lists {
    for rest in in_every_order(lists[..at] + lists[at + 1..]) { orders.push(first + rest) }
  }

  orders
}

// The rule of thumb, which takes whatever can start soonest, and of those the first in rank.
fn hand_out(chores: [Chore], ranks: [Size], in_use: Kitchen) -> Attempt {
  var attempt = Attempt { order: [], finish: 0 }, lanes = Lanes(in_use)
  var inputs_left = chores.map(chore => chore.inputs.size), fed_at = List.filled(chores.size, 0)
  var ready = places(chores).filter(at => inputs_left[at] == 0)
  loop {
    // Comparing pairs would be plainer, but is slower in a browser.
    next = ready.min_by(at => {
      max(fed_at[at], lanes.soonest(chores[at].station)) * chores.size + ranks[at]
    }) else return attempt

    chore = chores[next]
    end = max(fed_at[next], lanes.soonest(chore.station)) + chore.seconds
    ready.retain(at => at != next)
    lanes.occupy(chore.station, end)
    attempt.order.push(next)
    attempt.finish = max(attempt.finish, end)
    for output in chore.outputs {
      fed_at[output] = max(fed_at[output], end)
      inputs_left[output] -= 1
      if inputs_left[output] == 0 { ready.push(output) }
    }
  }
}

fn book_all(chores: [Chore], order: [Size], kitchen: Kitchen, in_use: Kitchen) -> Timetable {
  claim result.kitchen == kitchen

  var booked = Timetable(kitchen)
  for at in order {
    booked.book(chores[at].batch, best_lane(booked, chores[at].batch, in_use))
  }

  booked
}

// The lane where a batch can start soonest.
fn best_lane(booked: Timetable, batch: Batch, in_use: Kitchen) -> Size {
  lanes = match batch.step.action.station {
    :hands => in_use.assistants
    :oven => in_use.ovens
    :side => booked.places_on_the_side() + 1
  }

  openings = List.filled_by(lanes, lane => (booked.earliest_start(batch, lane), lane))
  (openings.min() else panic("every station has a lane")).1
}
