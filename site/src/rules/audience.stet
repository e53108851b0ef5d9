// How many people are watching, second by second.
import ./appeal { appeals, neutral_appeal }
import ./dishes { Dish }
import ./rundown { Rundown }

pub const close_up_seconds = 25
pub const max_close_ups = 3

// In each second of waiting, one viewer in this many switches off. Nothing loses them faster.
const patience = 200

// Otherwise the audience closes this part of the gap to the size that the scene deserves.
const inertia = 70

// `close_ups` has the second at which each one began.
pub fn is_close_up(close_ups: [Size], second: Int) -> Bool {
  close_ups.any(start => start <= second < start + close_up_seconds)
}

// README.md's rule for a second of waiting, which loses one viewer in 200, or one in 100 during a
// close-up, rounded up. It shares nothing with the code.
pub spec fn lost_by_waiting(viewers: Int, close_ups: [Size], second: Int) -> Int {
  if any start in close_ups { start <= second < start + 25 } {
    (viewers + 99) / 100
  } else {
    (viewers + 199) / 200
  }
}

// The audience as each second begins, and last of all as the credits end.
pub fn audience(
  rundown: Rundown,
  stale: [Dish],
  close_ups: [Size],
  is_trailed: Bool,
) -> List<Size> {
  claim result.size == rundown.slot.seconds + 1
  claim result[0] == rundown.slot.opening_audience(is_trailed)

  // Every second of waiting loses viewers, for as long as there are any.
  claim every second in 0..rundown.slot.seconds {
    if rundown.scene_at(second).is_waiting() {
      result[second + 1] < result[second] or result[second + 1] == 0
    }
  }

  // Waiting loses just its share, and nothing loses more.
  claim every second in 0..rundown.slot.seconds {
    fewest = result[second] - lost_by_waiting(result[second], close_ups, second)
    result[second + 1] >= fewest
      and (result[second + 1] == fewest or not rundown.scene_at(second).is_waiting())
  }

  scores = appeals(rundown.scenes, stale)
  opening = rundown.slot.opening_audience(is_trailed)
  var curve: List<Size> = [opening]
  for second in 0..rundown.slot.seconds {
    // A close-up doubles the effect of whatever is on screen, for better or worse.
    zoom = if is_close_up(close_ups, second) { 2 } else { 1 }
    viewers = curve[second]
    after_waiting = viewers - (viewers * zoom).ceil_div(patience)
    if rundown.scene_at(second).is_waiting() {
      curve.push(after_waiting)
    } else {
      score = neutral_appeal + (scores[rundown.index_at(second)] - neutral_appeal) * zoom
      deserved = max(opening * score / neutral_appeal, 0)
      curve.push(max(viewers + (deserved - viewers) / inertia, after_waiting))
    }
  }

  curve
}

// An episode's rating is its average audience, rounded down to a whole thousand.
pub fn rating(curve: [Size]) -> Size {
  require not curve.is_empty()

  curve.sum() / curve.size / 1000 * 1000
}
