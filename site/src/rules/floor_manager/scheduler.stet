// The floor manager, who hands out the backstage work. This only proposes. A Timetable can't hold a
// clash, and each copy is checked against it before a broadcast.
import ../course { Double, Scene }
import ../readiness { is_in_time, meet_every_reveal }
import ../rundown { doubles_for }
import ../timetable { Batch, Job, Kitchen, Timetable, prep_seconds }
import ./chores {
  Chore, Lanes, chores_for, copies_by_dish, due_at_air_time, due_at_reveals, places,
}
import ./search { might_finish, search }

// Each search gives up on a kitchen after this many tries. README.md says how often that's too
// soon.
const max_tries = 2000

// The chores in the order that they start, and when the last of them ends.
data Attempt { order: List<Size>, finish: Int }

// The work that a plan's copies need, whichever kitchen does it.
data Work { chores: List<Chore>, rankings: List<List<Size>> }

fn Work.new(doubles: [Double]) -> Work {
  chores = chores_for(doubles)
  Work { rankings: rankings_for(chores, doubles), chores }
}

pub fn schedule(scenes: [Scene], kitchen: Kitchen) -> Timetable {
  claim result.kitchen == kitchen

  Work(doubles_for(scenes)).best(scenes, kitchen)
}

pub proof fn more_help_meets_every_reveal(scenes: [Scene], kitchen: Kitchen, larger: Kitchen) {
  require larger.includes(kitchen)

  claim if schedule(scenes, kitchen) returns before {
    if schedule(scenes, larger) returns after {
      if meet_every_reveal(before.jobs, scenes) { meet_every_reveal(after.jobs, scenes) }
    }
  }

  if schedule(scenes, larger) returns after { no_work_is_for_no_reveals(scenes, after.jobs) }
}

// What can air with no assistant has no reveals, so any timetable will do for it.
proof fn no_work_is_for_no_reveals(scenes: [Scene], jobs: [Job]) {
  claim if meet_every_reveal([], scenes) { meet_every_reveal(jobs, scenes) }
}

// The quickest timetable, if that's ready by air time or nothing can air. Otherwise it's the first
// to finish of those that can air, in any part of the kitchen, so more help only adds to the
// choice.
fn Work.best(self, scenes: [Scene], kitchen: Kitchen) -> Timetable {
  spec quickest = @quickest(kitchen)
  spec quickest_airs = meet_every_reveal(quickest.jobs, scenes)
  spec result_airs = meet_every_reveal(result.jobs, scenes)
  claim result.kitchen == kitchen
  claim if quickest_airs { result_airs and result.finish() <= quickest.finish() }
  claim if quickest_airs and quickest.overtime() <= 0 { result == quickest }
  claim if not result_airs { result == quickest }
  claim if kitchen.assistants == 0 {
    result.jobs.is_empty()
  } else {
    result_airs == @has_enough(kitchen, scenes)
  }

  var best = @quickest(kitchen), can_air = is_in_time(scenes, best)
  if can_air and best.overtime() <= 0 { return best }
  parts = kitchen.parts()
  for at, in_use in parts {
    invariant best.kitchen == kitchen and can_air == meet_every_reveal(best.jobs, scenes)
    invariant if quickest_airs { can_air and best.finish() <= quickest.finish() }
    invariant if can_air and kitchen.assistants > 0 { @has_enough(kitchen, scenes) }
    invariant can_air or best == quickest
    invariant can_air or every part in parts[..at] { not @airs_in(part, scenes) }

    if can_air and not might_finish(@chores, in_use, best.finish() - 1) { continue }
    tried = @for_reveals(in_use, scenes)
    if is_in_time(scenes, tried) and (not can_air or tried.finish() < best.finish()) {
      best = tried.moved_to(kitchen)
      can_air = true
    }
  }

  best
}

// Whether some part of the kitchen can be given a timetable that airs.
spec fn Work.has_enough(self, kitchen: Kitchen, scenes: [Scene]) -> Bool {
  any part: Kitchen {
    kitchen.includes(part) and part.assistants > 0 and @airs_in(part, scenes)
  }
}

spec fn Work.airs_in(self, in_use: Kitchen, scenes: [Scene]) -> Bool {
  (@for_air_time(in_use) returns _ and meet_every_reveal(@for_air_time(in_use).jobs, scenes))
    or (@for_reveals(in_use, scenes) returns _
      and meet_every_reveal(@for_reveals(in_use, scenes).jobs, scenes))
}

// This takes no account of the grace or the reveals. The rule of thumb and the search can both do
// worse with more help, so it also tries leaving some of the kitchen idle.
fn Work.quickest(self, kitchen: Kitchen) -> Timetable {
  claim result.kitchen == kitchen
  claim if kitchen.assistants == 0 {
    result.jobs.is_empty()
  } else {
    any part in kitchen.parts() {
      @for_air_time(part) returns _ and @for_air_time(part).jobs == result.jobs
    }
  }

  // Every recipe begins with work for a pair of hands.
  if kitchen.assistants == 0 { return Timetable(kitchen) }

  var best = @for_air_time(kitchen)
  for in_use in kitchen.parts() {
    if in_use == kitchen or not might_finish(@chores, in_use, best.finish() - 1) { continue }
    tried = @for_air_time(in_use)
    if tried.finish() < best.finish() { best = tried.moved_to(kitchen) }
  }

  best
}

fn Work.for_air_time(self, in_use: Kitchen) -> Timetable {
  claim result.kitchen == in_use

  book_all(@chores, order_for(@chores, @rankings, in_use), in_use)
}

// If the timetable that aims at air time can't air, this searches for one that can.
fn Work.for_reveals(self, in_use: Kitchen, scenes: [Scene]) -> Timetable {
  claim result.kitchen == in_use

  usual = @for_air_time(in_use)
  if is_in_time(scenes, usual) { return usual }
  due = due_at_reveals(@chores, scenes)
  :ready(order) = search(@chores, due, in_use, max_tries) else return usual
  found = book_all(@chores, order, in_use)

  // A larger kitchen that's ready by air time keeps its timetable, and more help mustn't make the
  // last copy later. So this one, which could by luck be the quicker, ends no sooner than air time.
  found.put_off(max(-found.overtime(), 0))
}

fn order_for(chores: [Chore], rankings: [List<Size>], in_use: Kitchen) -> List<Size> {
  attempts = rankings.map(ranks => hand_out(chores, ranks, in_use))
  best = attempts.min_by(attempt => attempt.finish) else panic("every menu has an order")
  if best.finish <= prep_seconds { return best.order }
  if search(chores, due_at_air_time(chores), in_use, max_tries) is :ready(order) {
    order
  } else {
    best.order
  }
}

// A ranking gives each chore a rank, beginning with the one that the most is waiting on. Ties go to
// the earlier dish, so there's a ranking for each order of the dishes, of which five have 120.
fn rankings_for(chores: [Chore], doubles: [Double]) -> List<List<Size>> {
  var rankings = List<List<Size>>()
  for numbers in in_every_order(copies_by_dish(doubles)) {
    steps = numbers.flat_map(number => doubles[number].step.from_scratch())
    keys = chores.map(chore => {
      step_place = steps.find(chore.batch.step) else panic("some copy needs each step")
      copy_place = numbers.find(chore.batch.copies[0]) else panic("every copy is in each order")
      (-chore.lead, step_place, copy_place)
    })

    var ranks = List.filled(chores.size, Size(0))
    for rank, chore in places(chores).sorted_by(at => keys[at]) { ranks[chore] = rank }

    if not rankings.has(ranks) { rankings.push(ranks) }
  }

  rankings
}

// Each way of putting these lists end to end.
fn in_every_order(lists: [List<Size>]) -> List<List<Size>> {
  if lists.is_empty() { return [[]] }
  var orders = List<List<Size>>()
  for at, first in lists {
    for rest in in_every_order(lists[..at] + lists[at + 1..]) { orders.push(first + rest) }
  }

  orders
}

// The rule of thumb, which takes whatever can start soonest, and of those the first in rank.
fn hand_out(chores: [Chore], ranks: [Size], in_use: Kitchen) -> Attempt {
  var attempt = Attempt { order: [], finish: 0 }, lanes = Lanes(in_use)
  var inputs_left = chores.map(chore => chore.inputs.size), fed_at = List.filled(chores.size, 0)
  var ready = places(chores).filter(at => inputs_left[at] == 0)
  loop {
    // Comparing pairs would be plainer, but is slower in a browser.
    next = ready.min_by(at => {
      max(fed_at[at], lanes.soonest(chores[at].station)) * chores.size + ranks[at]
    }) else return attempt

    chore = chores[next]
    end = max(fed_at[next], lanes.soonest(chore.station)) + chore.seconds
    ready.retain(at => at != next)
    lanes.occupy(chore.station, end)
    attempt.order.push(next)
    attempt.finish = max(attempt.finish, end)
    for output in chore.outputs {
      fed_at[output] = max(fed_at[output], end)
      inputs_left[output] -= 1
      if inputs_left[output] == 0 { ready.push(output) }
    }
  }
}

fn book_all(chores: [Chore], order: [Size], kitchen: Kitchen) -> Timetable {
  claim result.kitchen == kitchen

  var booked = Timetable(kitchen)
  for at in order {
    booked.book(chores[at].batch, best_lane(booked, chores[at].batch))
  }

  booked
}

// The lane where a batch can start soonest.
fn best_lane(booked: Timetable, batch: Batch) -> Size {
  lanes = match batch.step.action.station {
    :hands => booked.kitchen.assistants
    :oven => booked.kitchen.ovens
    :side => booked.places_on_the_side() + 1
  }

  openings = List.filled_by(lanes, lane => (booked.earliest_start(batch, lane), lane))
  (openings.min() else panic("every station has a lane")).1
}
