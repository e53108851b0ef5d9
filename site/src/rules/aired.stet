// What a series remembers of the episodes that have gone out.
import json { Json }
import ./bill { Pence }
import ./commissions { Commission }
import ./dishes { Dish }
import ./slots { Slot }

// The record of an episode that has gone out. `earned` leaves out its commission's advance.
pub data Aired is Json {
  slot: Slot,
  dishes: List<Dish>,
  copies: Size,
  rating: Size,
  spent: Pence,
  earned: Pence,
  commission: Commission? = none,
  is_trailed: Bool = false,
}

pub fn Aired.has_rosette(self) -> Bool {
  @commission is some(commission) and @rating >= commission.target(@slot, @is_trailed)
}

pub fn best_rating(history: [Aired]) -> Int { history.map(aired => aired.rating).max() else 0 }

pub fn ends_with_rosette(history: [Aired]) -> Bool {
  history.last() is some(latest) and latest.has_rosette()
}
