// A slow model of backstage, which tries the jobs in every order. It's written from README.md's
// rules, and shares no code with the scheduler.
import ../course { Scene }
import ../samples { small_kitchen }
import ../steps { Station, Step }
import ../timetable { Kitchen }

const eight_hours = 8 * 60 * 60
const grace = 15 * 60

// `end_by` is the latest that it can end, for its own copies and for the jobs that follow it.
data Job {
  step: Step,
  copies: List<Size>,
  seconds: Int = 0,
  inputs: List<Size> = [],
  end_by: Int = 0,
}

// Whether any timetable has copies ready by air time that stop at these steps.
pub fn can_be_ready(lasts: [Step], kitchen: Kitchen) -> Bool {
  can_be_done(lasts, lasts.map(_ => eight_hours), kitchen)
}

// Whether any timetable has each copy finished by its reveal, and within the grace.
pub fn could_air(scenes: [Scene], kitchen: Kitchen) -> Bool {
  var now = eight_hours, lasts = List<Step>(), wanted = List<Int>()
  for scene in scenes {
    if scene is :reveal(_, last) {
      lasts.push(last)
      wanted.push(min(now, eight_hours + grace))
    }

    now += scene.seconds()
  }

  can_be_done(lasts, wanted, kitchen)
}

fn can_be_done(lasts: [Step], wanted: [Int], kitchen: Kitchen) -> Bool {
  if kitchen.assistants == 0 { return lasts.is_empty() }
  jobs = jobs_for(lasts, wanted)
  free = [List.filled(kitchen.assistants, 0), List.filled(kitchen.ovens, 0)]
  can_go_on(jobs, Day { ends: List.filled(jobs.size, none), free })
}

// The cookbook lists each step after those that it needs.
fn jobs_for(lasts: [Step], wanted: [Int]) -> List<Job> {
  var jobs = List<Job>()
  for step in Step.all {
    var copies = List<Size>()
    for number, last in lasts {
      if last.from_scratch().has(step) { copies.push(number) }
    }

    if step.action is :bake | :simmer | :rest {
      seconds = step.seconds + (if step.action == :bake { 45 * 60 } else { 0 })
      for number in copies { jobs.push(Job { step, copies: [number], seconds }) }
    } else if not copies.is_empty() {
      jobs.push(Job { step, copies, seconds: step.seconds * (20 + 5 * (copies.size - 1)) })
    }
  }

  for edit job in jobs {
    job.end_by = job.copies.map(number => wanted[number]).min() else panic("a job has a copy")
  }

  for later in reverse 0..jobs.size {
    for earlier in 0..later {
      is_for_same_copy = jobs[later].copies.any(it => jobs[earlier].copies.has(it))
      if is_for_same_copy and jobs[later].step.needs.has(jobs[earlier].step) {
        jobs[later].inputs.push(earlier)
        jobs[earlier].end_by = min(jobs[earlier].end_by, jobs[later].end_by - jobs[later].seconds)
      }
    }
  }

  jobs
}

// When each job that has begun will end, and when each assistant and each oven is free. Jobs begin
// in order of time, and then of number, and `latest` has those of the last to begin.
data Day { ends: List<Int?>, free: List<List<Int>>, latest: (Int, Int) = (0, -1) }

fn can_go_on(jobs: [Job], take day: Day) -> Bool {
  var next = List<(Int, Int)>(), left = List<Size>()
  for at, job in jobs {
    if day.ends[at] is not none { continue }
    left.push(at)
    if job.inputs.any(input => day.ends[input] is none) { continue }
    fed_at = job.inputs.filter_map(input => day.ends[input]).max() else 0
    station = job.step.action.station
    start = if station == :side { fed_at } else { max(fed_at, day.free[Int(station)].min() else 0) }
    if max(start, day.latest.0) + job.seconds > job.end_by { return false }

    // Nothing is gained by holding back a job on the side.
    if station == :side { day.ends[at] = start + job.seconds } else { next.push((start, at)) }
  }

  if next.is_empty() { return true }
  for station in [Station.hands, Station.oven] {
    work = left.map(at => jobs[at]).filter(job => job.step.action.station == station)
    closing = work.map(job => job.end_by).max() else 0
    room = day.free[Int(station)].sum(free => max(closing - max(free, day.latest.0), 0))
    if work.sum(job => job.seconds) > room { return false }
  }

  next.filter(it => it > day.latest).any(((start, at)) => {
    var then = Day { ..day, latest: (start, at) }
    then.ends[at] = start + jobs[at].seconds
    edit free = then.free[Int(jobs[at].step.action.station)]
    free.sort()
    free[0] = start + jobs[at].seconds
    can_go_on(jobs, then)
  })
}

expect Step.all.all(step => step.needs.all(input => Int(input) < Int(step)))
expect can_be_ready([:braise_beef, :braise_beef], small_kitchen)
expect not can_be_ready([:braise_beef, :braise_beef, :braise_beef], small_kitchen)
