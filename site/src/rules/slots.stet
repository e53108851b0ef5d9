// The places in the schedule, from the humblest up.
import json { Json }

// `lead_in` is how many viewers the program before leaves behind. A slot is earned by an episode
// whose average audience reaches `earned_at`.
pub table Slot | label: Str          | seconds: Int | max_dishes: Int | lead_in: Int | earned_at: Int {
  lunchtime    | "Tuesday lunchtime" | 720          | 3               | 100_000      | 0
  teatime      | "Wednesday teatime" | 900          | 3               | 200_000      | 150_000
  evening      | "Thursday evening"  | 1200         | 4               | 350_000      | 320_000
  prime_time   | "Saturday night"    | 1500         | 5               | 600_000      | 580_000
}

pub Slot is Json

// A better slot is longer, and has room for at least as many dishes.
claim every lower: Slot {
  every higher: Slot {
    if Int(lower) < Int(higher) {
      lower.seconds < higher.seconds and lower.max_dishes <= higher.max_dishes
    }
  }
}

// A trailer makes the audience that an episode opens with a tenth larger.
pub fn Slot.opening_audience(self, is_trailed: Bool) -> Size {
  if is_trailed { @lead_in * 11 / 10 } else { @lead_in }
}

pub fn Slot.next(self) -> Slot? { Slot.all.get(Int(self) + 1) }

// The best slot that this rating earns.
pub fn Slot.earned_by(rating: Int) -> Slot {
  claim every slot: Slot {
    (Int(slot) <= Int(result)) == (slot.earned_at <= max(rating, 0))
  }

  Slot.all.last_where(slot => slot.earned_at <= rating) else :lunchtime
}
