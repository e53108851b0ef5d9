// The work that a plan's copies need, laid out so that many timetables can be tried quickly.
import ../course { DishCopy, Scene }
import ../rundown { start_of }
import ../steps { Station, Step }
import ../timetable { Batch, Kitchen, grace_seconds, prep_seconds }

// A chore is known by its place in a list, where it's after its `inputs` and before its `outputs`.
// `run_up` is the longest chain of work before its start, and `lead` is the longest from there on.
pub data Chore {
  batch: Batch,
  station: Station,
  seconds: Int,
  inputs: List<Size>,
  outputs: List<Size> = [],
  run_up: Int,
  lead: Int = 0,
}

pub fn places(chores: [Chore]) -> List<Size> { List.filled_by(chores.size, at => at) }

// The numbers of each dish's copies. The dishes are in the cookbook's order, and not the menu's.
pub fn copies_by_dish(copies: [DishCopy]) -> List<List<Size>> {
  var numbers = Map<Int, List<Size>>()
  for number, dish_copy in copies { numbers.get_or_insert(Int(dish_copy.dish), []).push(number) }
  numbers.keys().sorted().map(dish => numbers[dish])
}

// Every order of a menu has the same chores in the same places. Only their copies' numbers differ.
pub fn chores_for(copies: [DishCopy]) -> List<Chore> {
  var chores = List<Chore>()
  for batch in batches_for(copies) {
    var inputs = List<Size>()
    for at, earlier in chores {
      if earlier.batch.feeds(batch) { inputs.push(at) }
    }

    for input in inputs { chores[input].outputs.push(chores.size) }
    chores.push(Chore {
      batch,
      station: batch.step.action.station,
      seconds: batch.seconds(),
      run_up: inputs.map(input => chores[input].run_up + chores[input].seconds).max() else 0,
      inputs,
    })
  }

  for at in reverse 0..chores.size {
    longest_after = chores[at].outputs.map(output => chores[output].lead).max() else 0
    chores[at].lead = chores[at].seconds + longest_after
  }

  chores
}

pub fn due_at_air_time(chores: [Chore]) -> List<Int> { chores.map(_ => prep_seconds) }

// Each chore is due at the first reveal that it's for, or as the grace ends if that's sooner.
pub fn due_at_reveals(chores: [Chore], scenes: [Scene]) -> List<Int> {
  var cues = List<Int>()
  for index, scene in scenes {
    if scene is :reveal(_, _) { cues.push(start_of(scenes, index)) }
  }

  // A batch lists its copies in the order that they're revealed.
  chores.map(chore => prep_seconds + min(cues[chore.batch.copies[0]], grace_seconds))
}

// An assistant does a step for every copy that needs it in one batch, whichever dish it's for. An
// oven holds one copy at a time.
fn batches_for(copies: [DishCopy]) -> List<Batch> {
  var wanted = Map<Step, List<Size>>()
  for number in copies_by_dish(copies).flat_map(numbers => numbers) {
    for step in copies[number].step.from_scratch() { wanted.get_or_insert(step, []).push(number) }
  }

  var batches = List<Batch>()
  for step, numbers in wanted {
    if step.is_wait() {
      batches.append(numbers.map(number => Batch { step, copies: [number] }))
    } else {
      batches.push(Batch { step, copies: numbers.sorted() })
    }
  }

  batches
}

// When each assistant and each oven is next free, with the soonest first.
pub type Lanes { hands: List<Int>, ovens: List<Int> }

pub fn Lanes.new(kitchen: Kitchen) -> Lanes {
  Lanes { hands: List.filled(kitchen.assistants, 0), ovens: List.filled(kitchen.ovens, 0) }
}

pub fn Lanes.soonest(self, station: Station) -> Int {
  match station {
    :hands => @hands[0]
    :oven => @ovens[0]
    :side => 0
  }
}

// How much work the assistants, or the ovens, can take on between two times.
pub fn Lanes.free_seconds(self, station: Station, from: Int, to: Int) -> Int {
  require station != :side

  (if station == :hands { @hands } else { @ovens }).sum(free => max(to - max(free, from), 0))
}

// Keeps the station's first free lane busy until `end`.
pub fn Lanes.occupy(edit self, station: Station, end: Int) {
  if station == :side { return }
  edit free = if station == :hands { @hands } else { @ovens }
  var lane = 0
  while lane + 1 < free.size and free[lane + 1] < end {
    free[lane] = free[lane + 1]
    lane += 1
  }

  free[lane] = end
}
