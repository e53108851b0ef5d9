// Turns an order of chores into a Timetable, by giving each one a lane and a time.
import ../timetable { Batch, Kitchen, Timetable }
import ./chores { Chore }

// Each chore in turn starts as soon as it can.
pub fn book_all(chores: [Chore], order: [Size], kitchen: Kitchen) -> Timetable {
  claim result.kitchen == kitchen

  var booked = Timetable(kitchen)
  for at in order {
    booked.book(chores[at].batch, soonest_lane(booked, chores[at].batch))
  }

  booked
}

// The lane where a batch can start soonest.
fn soonest_lane(booked: Timetable, batch: Batch) -> Size {
  lanes = match batch.step.action.station {
    :hands => booked.kitchen.assistants
    :oven => booked.kitchen.ovens
    :side => booked.places_on_the_side() + 1
  }

  openings = List.filled_by(lanes, lane => (booked.earliest_start(batch, lane), lane))
  (openings.min() else panic("every station has a lane")).1
}
