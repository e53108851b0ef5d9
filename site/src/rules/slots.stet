// The places in the schedule, from the humblest up.
import json { Json }

// `lead_in` is how many viewers the program before leaves behind. A slot is earned by an episode
// whose average audience reaches `earned_at`.
pub table Slot | label: Str          | seconds: Int | max_dishes: Int | lead_in: Int | earned_at: Int {
  lunchtime    | "Tuesday lunchtime" | 720          | 3               | 100_000      | 0
  teatime      | "Wednesday teatime" | 900          | 3               | 200_000      | 150_000
  evening      | "Thursday evening"  | 1200         | 4               | 350_000      | 320_000
  prime_time   | "Saturday night"    | 1500         | 5               | 600_000      | 580_000
}

pub Slot is Json

pub fn Slot.next(self) -> Slot? { Slot.all.get(Int(self) + 1) }

// The best slot that this rating earns.
pub fn Slot.earned_by(rating: Int) -> Slot {
  Slot.all.last_where(slot => slot.earned_at <= rating) else :lunchtime
}
