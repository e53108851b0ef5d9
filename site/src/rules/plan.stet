// What the producer has in mind for the next episode. Nothing here costs anything until it airs.
import json { Json }
import ./course { Course, Pace }
import ./dishes { Dish }
import ./slots { Slot }
import ./steps { Step }
import ./timetable { Assistants, Kitchen, Ovens }

// `dropped` has the courses that were taken off this menu, in case they're wanted back.
pub data Plan is Json {
  menu: List<Course> = [],
  dropped: List<Course> = [],
  kitchen: Kitchen = Kitchen { ovens: 1, assistants: 1 },
}

pub type Change =
  | add(Dish)
  | remove(Dish)
  | move(Dish, to: Size)
  | toggle(Dish, Step)
  | set_pace(Dish, Step, Pace)
  | set_ovens(Ovens)
  | set_assistants(Assistants)

pub fn Plan.has(self, dish: Dish) -> Bool { @menu.any(course => course.dish == dish) }

pub fn Plan.can_add(self, dish: Dish, slot: Slot) -> Bool {
  dish.is_unlocked(slot) and not @has(dish) and @menu.size < slot.max_dishes
}

pub fn Plan.apply(edit self, change: Change, slot: Slot) {
  match change {
    :add(dish) => if @can_add(dish, slot) {
      @menu.push(@dropped.first_where(it => it.dish == dish) else Course.without_long_waits(dish))
      @dropped.retain(course => course.dish != dish)
    }
    :remove(dish) => if @place_of(dish) is some(at) { @dropped.push(@menu.remove(at)) }
    :move(dish, to) => if @place_of(dish) is some(from) {
      course = @menu.remove(from)
      @menu.insert(min(to, @menu.size), course)
    }
    :toggle(dish, step) => if @place_of(dish) is some(at) { @menu[at].toggle(step) }
    :set_pace(dish, step, pace) => if @place_of(dish) is some(at) { @menu[at].paces[step] = pace }
    :set_ovens(ovens) => @kitchen.ovens = ovens
    :set_assistants(assistants) => @kitchen.assistants = assistants
  }
}

fn Plan.place_of(self, dish: Dish) -> Size? { @menu.find_where(course => course.dish == dish) }
