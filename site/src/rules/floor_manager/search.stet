// The search for a timetable that has each chore done by when it's due, where the rule of thumb is
// late. It works backward from the deadline, since each recipe ends in a few long waits, and
// placing those first soon shows what can't fit. So times here are seconds before the deadline, and
// a lane is free up to its time.
import ../steps { Station }
import ../timetable { Kitchen }
import ./chores { Chore, Lanes, places }

// `found` has an order for the chores to start in, which has each one done by when it's due.
pub type Finding = found(List<Size>) | impossible | undecided

// A chore on the side needs no lane, so it's `settled` as soon as all that it feeds is.
type Progress = open | settled | placed

// A partly made timetable. `starts` has when each chore starts, or for one that's open, the latest
// that it could. The deadline is when the last chore is due, and `margins` has how much sooner each
// one is.
type Sketch {
  chores: [Chore],
  deadline: Int,
  margins: List<Int>,
  longest_run_up_first: List<Size>,
  progress: List<Progress>,
  starts: List<Int>,
}

fn Sketch.new(chores: [Chore], due: [Int]) -> Sketch {
  deadline = due.max() else 0
  Sketch {
    chores,
    deadline,
    margins: due.map(time => deadline - time),
    longest_run_up_first: places(chores).sorted_by(at => -chores[at].run_up),
    progress: List.filled(chores.size, Progress.open),
    starts: List.filled(chores.size, 0),
  }
}

// `due` has when each chore has to end, in seconds since the kitchen opened. A try is one look at a
// partly made timetable. Each round allows one more departure from the likeliest choice, so that a
// bad early choice can't use up all the tries.
pub fn search(chores: [Chore], due: [Int], kitchen: Kitchen, tries: Int) -> Finding {
  var sketch = Sketch(chores, due), tries_left = tries, detours = 0
  loop {
    finding = sketch.place_the_rest(Lanes(kitchen), detours, edit tries_left)
    if finding is not :undecided or tries_left == 0 { return finding }
    detours += 1
  }
}

// If this is false, no timetable finishes by the deadline. It's the first look that a search would
// take, before anything is placed, so it's quick enough to ask of every part of a kitchen.
pub fn might_finish(chores: [Chore], kitchen: Kitchen, deadline: Int) -> Bool {
  var blank = Sketch(chores, chores.map(_ => deadline))
  blank.placeable(Lanes(kitchen)) is not none
}

fn Sketch.place_the_rest(edit self, lanes: Lanes, detours: Int, edit tries_left: Int) -> Finding {
  if tries_left == 0 { return :undecided }
  tries_left -= 1
  placeable = @placeable(lanes) else return :impossible
  latest = placeable.min_by(at => @starts[at])
    else return :found(places(@chores).sorted_by(at => -@starts[at]))

  // Only a chore that would overlap the latest, at its station, has any reason to take its lane.
  station = @chores[latest].station
  rivals = placeable
    .filter(at => @chores[at].station == station and @end(at) < @starts[latest])
    .sorted_by(at => (@end(at), -@chores[at].run_up - @chores[at].seconds))
    .map(at => (at, @starts[at]))

  var finding = Finding.impossible, is_detour = false
  for (at, start) in rivals {
    if is_detour and detours == 0 { return :undecided }
    tries_before = tries_left
    var then = copy lanes
    then.occupy(station, start)
    @starts[at] = start
    @progress[at] = :placed
    match @place_the_rest(then, detours - Int(is_detour), edit tries_left) {
      :found(order) => return :found(order)
      :undecided => finding = :undecided
      :impossible => {}
    }

    @progress[at] = :open

    // A choice that's ruled out at first sight was never the likeliest.
    if tries_before - tries_left > 1 { is_detour = true }
  }

  finding
}

fn Sketch.end(self, at: Size) -> Int { @starts[at] - @chores[at].seconds }

// Brings `starts` up to date, and gives the chores that need a lane and feed nothing that's open.
// It's none if what's left can't be done by when it's due.
fn Sketch.placeable(edit self, lanes: Lanes) -> List<Size>? {
  var placeable = List<Size>()
  for at, chore in reverse @chores {
    if @progress[at] == :placed { continue }
    var end = max(lanes.soonest(chore.station), @margins[at]), feeds_open = false
    for output in chore.outputs {
      end = max(end, @starts[output])
      if @progress[output] == :open { feeds_open = true }
    }

    @starts[at] = end + chore.seconds
    if @starts[at] + chore.run_up > @deadline { return none }
    @progress[at] = if chore.station == :side and not feeds_open { :settled } else { :open }
    if chore.station != :side and not feeds_open { placeable.push(at) }
  }

  if @has_room(lanes, :hands) and @has_room(lanes, :oven) { placeable } else { none }
}

// Whether, for each run-up, the station has time for the open chores that can't start any sooner.
fn Sketch.has_room(self, lanes: Lanes, station: Station) -> Bool {
  var work = 0, last_end = @deadline
  for at in @longest_run_up_first {
    chore = @chores[at]
    if chore.station != station or @progress[at] != :open { continue }
    work += chore.seconds
    last_end = min(last_end, @end(at))
    if work > lanes.free_seconds(station, last_end, @deadline - chore.run_up) { return false }
  }

  true
}
