// The search for a timetable that's in time, where the rule of thumb is late. It works backward
// from the deadline, since each recipe ends in a few long waits, and placing those first soon shows
// what can't fit. So times here are seconds before the deadline, and a lane is free up to its time.
import ../steps { Station }
import ../timetable { Kitchen }
import ./chores { Chore, Lanes, places }

// `ready` has the chores in the order that they start.
pub type Finding = ready(List<Size>) | impossible | undecided

// A chore on the side needs no lane, so it's `settled` as soon as all that it feeds is.
type Standing = open | settled | placed

// `starts` has when each chore starts, or for one that's open, the latest that it could. The
// deadline is when the last chore is due, and `margins` has how much sooner each one is.
type Search {
  chores: [Chore],
  deadline: Int,
  margins: List<Int>,
  longest_run_up_first: List<Size>,
  standings: List<Standing>,
  starts: List<Int>,
  tries_left: Int,
}

fn Search.new(chores: [Chore], due: [Int], tries: Int) -> Search {
  deadline = due.max() else 0
  Search {
    chores,
    deadline,
    margins: due.map(time => deadline - time),
    longest_run_up_first: places(chores).sorted_by(at => -chores[at].run_up),
    standings: List.filled(chores.size, Standing.open),
    starts: List.filled(chores.size, 0),
    tries_left: tries,
  }
}

// `due` has when each chore has to end, in seconds since the kitchen opened. A try is one look at a
// partly made timetable. Each round allows one more departure from the likeliest choice, so that a
// bad early choice can't use up all the tries.
pub fn search(chores: [Chore], due: [Int], kitchen: Kitchen, tries: Int) -> Finding {
  var state = Search(chores, due, tries), detours = 0
  loop {
    finding = state.place_the_rest(Lanes(kitchen), detours)
    if finding is not :undecided or state.tries_left == 0 { return finding }
    detours += 1
  }
}

// If this is false, no timetable finishes by the deadline.
pub fn might_finish(chores: [Chore], kitchen: Kitchen, deadline: Int) -> Bool {
  var state = Search(chores, chores.map(_ => deadline), 0)
  state.placeable(Lanes(kitchen)) is not none
}

fn Search.place_the_rest(edit self, lanes: Lanes, detours: Int) -> Finding {
  if @tries_left == 0 { return :undecided }
  @tries_left -= 1
  placeable = @placeable(lanes) else return :impossible
  latest = placeable.min_by(at => @starts[at])
    else return :ready(places(@chores).sorted_by(at => -@starts[at]))

  // Only a chore that would overlap the latest, at its station, has any reason to take its lane.
  station = @chores[latest].station
  rivals = placeable
    .filter(at => @chores[at].station == station and @end(at) < @starts[latest])
    .sorted_by(at => (@end(at), -@chores[at].run_up - @chores[at].seconds))
    .map(at => (at, @starts[at]))

  var finding = Finding.impossible, is_detour = false
  for (at, start) in rivals {
    if is_detour and detours == 0 { return :undecided }
    tries_before = @tries_left
    var then = copy lanes
    then.occupy(station, start)
    @starts[at] = start
    @standings[at] = :placed
    match @place_the_rest(then, detours - Int(is_detour)) {
      :ready(order) => return :ready(order)
      :undecided => finding = :undecided
      :impossible => {}
    }

    @standings[at] = :open

    // A choice that's ruled out at first sight was never the likeliest.
    if tries_before - @tries_left > 1 { is_detour = true }
  }

  finding
}

fn Search.end(self, at: Size) -> Int { @starts[at] - @chores[at].seconds }

// Brings `starts` up to date, and gives the chores that need a lane and feed nothing that's open.
// It's none if what's left can't be done in time.
fn Search.placeable(edit self, lanes: Lanes) -> List<Size>? {
  var placeable = List<Size>()
  for at, chore in reverse @chores {
    if @standings[at] == :placed { continue }
    var end = max(lanes.soonest(chore.station), @margins[at]), feeds_open = false
    for output in chore.outputs {
      end = max(end, @starts[output])
      if @standings[output] == :open { feeds_open = true }
    }

    @starts[at] = end + chore.seconds
    if @starts[at] + chore.run_up > @deadline { return none }
    @standings[at] = if chore.station == :side and not feeds_open { :settled } else { :open }
    if chore.station != :side and not feeds_open { placeable.push(at) }
  }

  if @has_room(lanes, :hands) and @has_room(lanes, :oven) { placeable } else { none }
}

// Whether, for each run-up, the station has time for the open chores that can't start any sooner.
fn Search.has_room(self, lanes: Lanes, station: Station) -> Bool {
  var work = 0, last_end = @deadline
  for at in @longest_run_up_first {
    chore = @chores[at]
    if chore.station != station or @standings[at] != :open { continue }
    work += chore.seconds
    last_end = min(last_end, @end(at))
    if work > lanes.free_seconds(station, last_end, @deadline - chore.run_up) { return false }
  }

  true
}
