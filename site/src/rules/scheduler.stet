// The floor manager, who hands out the backstage work. This only proposes. A Timetable can't hold a
// clash, and each copy is checked against it before a broadcast.
import ./course { Double }
import ./steps { Step }
import ./timetable { Batch, Kitchen, Timetable }

// `lead` is the longest chain of work that's left from the start of this batch.
data Pending { batch: Batch, lead: Int }

// Handing out work greedily can go worse with more help. So this also tries leaving some of the
// kitchen idle, and paying for an oven or an assistant never makes the copies later.
pub fn schedule(doubles: [Double], kitchen: Kitchen) -> Timetable {
  claim result.kitchen == kitchen

  // Every recipe begins with work for a pair of hands.
  if kitchen.assistants == 0 { return Timetable(kitchen) }

  work = with_leads(batches_for(doubles))
  var best = hand_out(work, kitchen, kitchen)
  for ovens in 1..=kitchen.ovens {
    for assistants in 1..=kitchen.assistants {
      tried = hand_out(work, kitchen, Kitchen { ovens, assistants })
      if tried.finish() < best.finish() { best = tried }
    }
  }

  best
}

// An assistant does a step for every copy that needs it in one batch, whichever dish it's for. An
// oven holds one copy at a time.
fn batches_for(doubles: [Double]) -> List<Batch> {
  var wanted = Map<Step, List<Size>>()
  for number, double in doubles {
    for step in double.step.from_scratch() { wanted.get_or_insert(step, []).push(number) }
  }

  var batches = List<Batch>()
  for step, copies in wanted {
    if step.is_wait() {
      batches.append(copies.map(number => Batch { step, copies: [number] }))
    } else {
      batches.push(Batch { step, copies })
    }
  }

  batches
}

// The batches are in cooking order, so going backward meets each one after those that it feeds.
fn with_leads(batches: [Batch]) -> List<Pending> {
  var work = List<Pending>()
  for batch in reverse batches {
    longest_after = work.filter(later => batch.feeds(later.batch)).map(later => later.lead).max()
    work.push(Pending { batch, lead: batch.seconds() + (longest_after else 0) })
  }

  work.reversed()
}

// Books whatever can start soonest, and of those the batch that the most is waiting on.
fn hand_out(take work: List<Pending>, kitchen: Kitchen, in_use: Kitchen) -> Timetable {
  claim result.kitchen == kitchen

  var booked = Timetable(kitchen)
  while not work.is_empty() {
    ready = work.filter(it => not work.any(other => other.batch.feeds(it.batch)))
    next = ready.min_by(it => (best_opening(booked, it.batch, in_use).0, -it.lead))
      else panic("a recipe has no cycles")
    booked.book(next.batch, best_opening(booked, next.batch, in_use).1)
    work.retain(it => it.batch != next.batch)
  }

  booked
}

// The soonest that a batch can start, and the lane where it can.
fn best_opening(booked: Timetable, batch: Batch, in_use: Kitchen) -> (Size, Size) {
  lanes = match batch.step.action.station {
    :hands => in_use.assistants
    :oven => in_use.ovens
    :side => booked.places_on_the_side() + 1
  }

  openings = List.filled_by(lanes, lane => (booked.earliest_start(batch, lane), lane))
  openings.min() else panic("every station has a lane")
}
