// What happens backstage before a broadcast, and what it takes for a copy to be ready. Times are
// seconds since the kitchen opened.
import json { Json }
import ./steps { Station, Step }

// The kitchen opens eight hours before the broadcast.
pub const prep_seconds = 28_800

// It carries on for this long while the program goes out.
pub const grace_seconds = 900

// The host finds everything laid out in little bowls. An assistant has to fetch, weigh and wash up,
// and takes this many times as long.
const assistant_slowness = 20

// An oven has to be brought to the right heat for each thing that goes in it.
const preheating_seconds = 2700

pub const max_ovens = 4
pub const max_assistants = 4

pub type Ovens = Int where 1 <= it <= max_ovens
pub type Assistants = Int where 0 <= it <= max_assistants

pub data Kitchen is Json { ovens: Ovens, assistants: Assistants }

// Whether there's such an oven, assistant or place on the side. They're numbered from 0.
pub fn Kitchen.has(self, station: Station, lane: Size) -> Bool {
  claim if station == :hands { result == (lane < @assistants) }
  claim if station == :oven { result == (lane < @ovens) }

  match station {
    :hands => lane < @assistants
    :oven => lane < @ovens
    :side => true
  }
}

// Whether this kitchen has at least the ovens and the assistants of another.
pub fn Kitchen.includes(self, other: Kitchen) -> Bool {
  other.ovens <= @ovens and other.assistants <= @assistants
}

// Each kitchen that can work inside this one, by leaving none or some of it idle.
pub fn Kitchen.parts(self) -> List<Kitchen> {
  claim every part: Kitchen {
    result.has(part) == (@includes(part) and part.assistants > 0)
  }

  var parts = List<Kitchen>()
  for ovens in 1..=@ovens {
    invariant every part: Kitchen {
      parts.has(part) == (part.ovens < ovens and 0 < part.assistants <= @assistants)
    }

    for assistants in 1..=@assistants { parts.push(Kitchen { ovens, assistants }) }
  }

  parts
}

// One step, done for several copies at once. A copy is known by its place in the order of reveals.
pub data Batch is Json { step: Step, copies: List<Size> }
  where copies.size >= 1 and (copies.size == 1 or not step.is_wait())

// Each further copy in a batch adds a quarter to the work, which is why sharing a pastry pays.
pub fn Batch.seconds(self) -> Int {
  claim result == backstage_seconds(self)

  // Nothing is quicker backstage than it would be on air.
  claim result >= @step.seconds

  match @step.action.station {
    :hands => @step.seconds * assistant_slowness * (3 + @copies.size) / 4
    :oven => preheating_seconds + @step.seconds
    :side => @step.seconds
  }
}

pub data Job is Json { batch: Batch, lane: Size, start: Size }

pub fn Job.end(self) -> Int {
  claim result == @start + backstage_seconds(@batch)

  @start + @batch.seconds()
}

pub fn Job.station(self) -> Station {
  claim (result == :oven) == (@batch.step.action == :bake)
  claim (result == :side) == (@batch.step.action is :simmer | :rest)

  @batch.step.action.station
}

pub fn Job.does(self, step: Step, copy_number: Size) -> Bool {
  @batch.step == step and @batch.copies.has(copy_number)
}

pub type Timetable { pub readonly kitchen: Kitchen, pub readonly jobs: List<Job> }
  // All the work is done by ovens and assistants that the kitchen has.
  claim every job in @jobs { @kitchen.has(job.station(), job.lane) }
  // None of them has two jobs at once.
  // allow(slow-guard): A timetable has about a hundred jobs at most.
  claim every later, b in @jobs {
    every earlier, a in @jobs {
      if earlier < later and a.station() == b.station() and a.lane == b.lane { a.end() <= b.start }
    }
  }

pub Timetable is Json

pub fn Timetable.new(kitchen: Kitchen) -> Timetable { Timetable { kitchen, jobs: [] } }

// When a batch could start in this lane, once that's free and the batch's inputs are finished.
pub fn Timetable.earliest_start(self, batch: Batch, lane: Size) -> Size {
  claim every job in @jobs {
    if job.station() == batch.step.action.station and job.lane == lane { job.end() <= result }
  }

  var start: Size = 0
  for job in @jobs {
    is_in_the_way = job.station() == batch.step.action.station and job.lane == lane
    if is_in_the_way or job.batch.feeds(batch) { start = max(start, job.end()) }
  }

  start
}

// Whether the other batch needs something that this one makes.
pub fn Batch.feeds(self, other: Batch) -> Bool {
  other.step.needs.has(@step) and @copies.any(number => other.copies.has(number))
}

pub fn Timetable.book(edit self, batch: Batch, lane: Size) {
  require @kitchen.has(batch.step.action.station, lane)
  claim @kitchen == old @kitchen

  @jobs.push(Job { batch, lane, start: @earliest_start(batch, lane) })
}

// The same work in a larger kitchen, the rest of which is left idle.
pub fn Timetable.moved_to(self, kitchen: Kitchen) -> Timetable {
  require kitchen.includes(@kitchen)

  Timetable { kitchen, jobs: @jobs }
}

// The same work, all begun this much later.
pub fn Timetable.put_off(self, seconds: Size) -> Timetable {
  Timetable { kitchen: @kitchen, jobs: @jobs.map(job => Job { ..job, start: job.start + seconds }) }
}

// Whether a copy is taken from raw ingredients as far as `last`, with each step waiting for the
// ones that it needs. It's wanted `cue` seconds into the broadcast, and has to be within the grace
// too.
pub fn Timetable.prepares(self, copy_number: Size, last: Step, cue: Int) -> Bool {
  // The host never brings out something that missed a step, or that's still in the oven, and a copy
  // that was properly made is never turned down.
  claim result
    == every step in last.from_scratch() { is_done_in_turn(@jobs, step, copy_number, cue) }

  deadline = prep_seconds + min(cue, grace_seconds)
  last.from_scratch().all(step => {
    @jobs.any(job => job.does(step, copy_number))
      and @jobs.all(
        job => not job.does(step, copy_number) or @is_in_turn(job, copy_number, deadline)
      )
  })
}

// Whether a copy is prepared by air time, which is as soon as any reveal could want it.
pub fn Timetable.has_ready(self, copy_number: Size, last: Step) -> Bool {
  @prepares(copy_number, last, 0)
}

fn Timetable.is_in_turn(self, job: Job, copy_number: Size, deadline: Int) -> Bool {
  job.end() <= deadline and job.batch.step.needs.all(input => {
    @jobs.all(other => not other.does(input, copy_number) or other.end() <= job.start)
  })
}

// A copy has this step done to it. That work begins after all the work on its inputs has ended, and
// ends by its cue and by 15 minutes after air time, going at the backstage pace.
pub spec fn is_done_in_turn(jobs: [Job], step: Step, copy_number: Size, cue: Int) -> Bool {
  (any job in jobs { job.batch.step == step and job.batch.copies.has(copy_number) })
    and every job in jobs {
      if job.batch.step == step and job.batch.copies.has(copy_number) {
        after_air_time = job.start + backstage_seconds(job.batch) - 8 * 60 * 60
        after_air_time <= cue and after_air_time <= 15 * 60 and every input in jobs {
          if step.needs.has(input.batch.step) and input.batch.copies.has(copy_number) {
            input.start + backstage_seconds(input.batch) <= job.start
          }
        }
      }
    }
}

// README.md's rule for how long things take backstage. It shares no constant with the code.
pub spec fn backstage_seconds(batch: Batch) -> Int {
  on_air = batch.step.seconds
  match batch.step.action {
    :bake => 45 * 60 + on_air
    :simmer | :rest => on_air
    else => 20 * on_air + 5 * on_air * (batch.copies.size - 1)
  }
}

pub fn Timetable.finish(self) -> Int { @jobs.map(job => job.end()).max() else 0 }

// How long the work goes on after air time. It's negative if there's time to spare.
pub fn Timetable.overtime(self) -> Int { @finish() - prep_seconds }

// The same, for the work on one copy.
pub fn Timetable.overtime_for(self, copy_number: Size) -> Int {
  work = @jobs.filter(job => job.batch.copies.has(copy_number))
  (work.map(job => job.end()).max() else 0) - prep_seconds
}

// How many places on the side are used.
pub fn Timetable.places_on_the_side(self) -> Int {
  @jobs.filter(job => job.station() == :side).map(job => job.lane + 1).max() else 0
}
