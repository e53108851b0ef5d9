// The ways of making a timetable for one kitchen, with all of it in use.
import ../course { DishCopy, Scene }
import ../readiness { is_in_time, meet_every_reveal }
import ../timetable { Kitchen, Timetable, prep_seconds }
import ./booking { book_all }
import ./chores { Chore, chores_for, due_at_air_time, due_at_reveals }
import ./rule_of_thumb { rankings_for, rule_of_thumb }
import ./search { search }

// Each search gives up on a kitchen after this many tries. README.md says how often that's too
// soon.
pub const max_tries = 2000

// The work that a plan's copies need, whichever kitchen does it.
pub type Work { pub readonly chores: List<Chore>, rankings: List<List<Size>> }

pub fn Work.new(copies: [DishCopy]) -> Work {
  chores = chores_for(copies)
  Work { rankings: rankings_for(chores, copies), chores }
}

// The rule of thumb's timetable, unless that ends after air time and a search finds one that
// doesn't. This takes no account of the grace or the reveals.
pub fn Work.aim_at_air_time(self, in_use: Kitchen) -> Timetable {
  claim result.kitchen == in_use

  attempt = rule_of_thumb(@chores, @rankings, in_use)
  if attempt.finish > prep_seconds
      and search(@chores, due_at_air_time(@chores), in_use, max_tries) is :found(order) {
    return book_all(@chores, order, in_use)
  }

  book_all(@chores, attempt.order, in_use)
}

// What a search finds when each chore is due at its reveal, or as the grace ends.
fn Work.aim_at_reveals(self, in_use: Kitchen, scenes: [Scene]) -> Timetable? {
  claim if result is some(timetable) { timetable.kitchen == in_use }

  due = due_at_reveals(@chores, scenes)
  :found(order) = search(@chores, due, in_use, max_tries) else return none
  found = book_all(@chores, order, in_use)

  // A larger kitchen that's ready by air time keeps its timetable, and more help mustn't make the
  // last copy later. So this one, which could by luck be the quicker, ends no sooner than air time.
  found.put_off(max(-found.overtime(), 0))
}

// Tries those two aims in turn, for a timetable that has every copy in time.
pub fn Work.find_in_time(self, in_use: Kitchen, scenes: [Scene]) -> Timetable? {
  claim (result is not none) == @airs_in(in_use, scenes)
  claim if result is some(timetable) {
    timetable.kitchen == in_use and meet_every_reveal(timetable.jobs, scenes)
  }

  for_air_time = @aim_at_air_time(in_use)
  if is_in_time(scenes, for_air_time) { return for_air_time }
  for_reveals = try @aim_at_reveals(in_use, scenes)
  if is_in_time(scenes, for_reveals) { for_reveals } else { none }
}

// Whether either aim gives this kitchen a timetable that can air.
pub spec fn Work.airs_in(self, in_use: Kitchen, scenes: [Scene]) -> Bool {
  (@aim_at_air_time(in_use) returns _ and meet_every_reveal(@aim_at_air_time(in_use).jobs, scenes))
    or (@aim_at_reveals(in_use, scenes) returns _
      and @aim_at_reveals(in_use, scenes) is some(found)
      and meet_every_reveal(found.jobs, scenes))
}
