// The first release's scheduler, whose choices mustn't change. Players have plans that it had
// ready, so today's is tested never to do worse.
import ../course { DishCopy }
import ../steps { Step }
import ../timetable { Batch, Kitchen, Timetable }

data Pending { batch: Batch, lead: Int }

pub fn first_schedule(copies: [DishCopy], kitchen: Kitchen) -> Timetable {
  if kitchen.assistants == 0 { return Timetable(kitchen) }

  work = with_leads(batches_for(copies))
  var best = hand_out(work, kitchen, kitchen)
  for ovens in 1..=kitchen.ovens {
    for assistants in 1..=kitchen.assistants {
      tried = hand_out(work, kitchen, Kitchen { ovens, assistants })
      if tried.finish() < best.finish() { best = tried }
    }
  }

  best
}

fn batches_for(copies: [DishCopy]) -> List<Batch> {
  var wanted = Map<Step, List<Size>>()
  for number, dish_copy in copies {
    for step in dish_copy.step.from_scratch() { wanted.get_or_insert(step, []).push(number) }
  }

  var batches = List<Batch>()
  for step, numbers in wanted {
    if step.is_wait() {
      batches.append(numbers.map(number => Batch { step, copies: [number] }))
    } else {
      batches.push(Batch { step, copies: numbers })
    }
  }

  batches
}

fn with_leads(batches: [Batch]) -> List<Pending> {
  var work = List<Pending>()
  for batch in reverse batches {
    longest_after = work.filter(later => batch.feeds(later.batch)).map(later => later.lead).max()
    work.push(Pending { batch, lead: batch.seconds() + (longest_after else 0) })
  }

  work.reversed()
}

fn hand_out(take work: List<Pending>, kitchen: Kitchen, in_use: Kitchen) -> Timetable {
  var booked = Timetable(kitchen)
  while not work.is_empty() {
    ready = work.filter(it => not work.any(other => other.batch.feeds(it.batch)))
    next = ready.min_by(it => (best_opening(booked, it.batch, in_use).0, -it.lead))
      else panic("a recipe has no cycles")
    booked.book(next.batch, best_opening(booked, next.batch, in_use).1)
    work.retain(it => it.batch != next.batch)
  }

  booked
}

fn best_opening(booked: Timetable, batch: Batch, in_use: Kitchen) -> (Size, Size) {
  lanes = match batch.step.action.station {
    :hands => in_use.assistants
    :oven => in_use.ovens
    :side => booked.places_on_the_side() + 1
  }

  openings = List.filled_by(lanes, lane => (booked.earliest_start(batch, lane), lane))
  openings.min() else panic("every station has a lane")
}
