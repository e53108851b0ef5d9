// How much viewers enjoy each scene. An appeal of 100 holds the audience that the program began
// with, and one of 200 would double it if it went on long enough.
import ./course { Scene }
import ./dishes { Dish }
import ./steps { Step }

pub const neutral_appeal = 100
const dull_appeal = 45

table appeal_of_stars(stars: Int) -> Int {
  1    => dull_appeal
  2    => 105
  3    => 150
  4    => 195
  else => 250
}

// `stale` has the dishes that viewers saw last week.
pub fn appeals(scenes: [Scene], stale: [Dish]) -> List<Int> {
  List.filled_by(scenes.size, index => appeal(scenes[index], scenes[..index], stale))
}

fn appeal(scene: Scene, earlier: [Scene], stale: [Dish]) -> Int {
  if scene.is_waiting() { return 0 }
  match scene {
    :cook(dish, step, pace) => {
      fresh = if has_shown(earlier, step) { dull_appeal } else { appeal_of_stars(step.stars) }
      for_dish(fresh + pace.appeal, dish, stale)
    }
    // One reveal is a treat, but two in a row feel like cheating.
    :reveal(dish, _) =>
      for_dish(if earlier.last() is some(:reveal(_, _)) { dull_appeal } else { 180 }, dish, stale)
    :serve(dish) => for_dish(40 + 2 * percent_seen(dish, earlier), dish, stale)
    else => neutral_appeal
  }
}

// Everything about an ambitious dish is better to watch, and everything about a repeat is worse.
fn for_dish(plain: Int, dish: Dish, stale: [Dish]) -> Int {
  percent = 80 + 7 * dish.wow - (if stale.has(dish) { 25 } else { 0 })
  plain * percent / 100
}

pub fn has_shown(scenes: [Scene], step: Step) -> Bool {
  scenes.any(scene => scene is :cook(_, shown, _) and shown == step)
}

// How much of a dish's handiwork viewers have seen. A pastry that was shown for one dish counts for
// any later one that shares it.
pub fn percent_seen(dish: Dish, earlier: [Scene]) -> Int {
  work = dish.steps().filter(step => not step.is_wait())
  100 * work.count(step => has_shown(earlier, step)) / work.size
}
