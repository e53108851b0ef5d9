// These timetables are laid out by hand, since the scheduler wouldn't propose most of them.
fn job(step: Step, start: Size, lane: Size = 0, copies: List<Size> = [0]) -> Job {
  Job { batch: Batch { step, copies }, lane, start }
}

// A timetable as it would be read from a save, in a kitchen with one oven and two assistants.
fn read_back(jobs: List<Job>) -> Timetable? {
  kitchen = json.encode(Kitchen { ovens: 1, assistants: 2 })
  json.try_decode<Timetable>("\{\"kitchen\":{kitchen},\"jobs\":{json.encode(jobs)}}")
}

fn is_prepared(last: Step, jobs: List<Job>, cue: Int = 0) -> Bool {
  (read_back(jobs) else panic("no jobs clash")).prepares(0, last, cue)
}

test "a step waits for its input's backstage time, to the second" {
  expect is_prepared(:rub_pastry, [job(:weigh_flour, 0), job(:rub_pastry, 900, lane: 1)])
  expect not is_prepared(:rub_pastry, [job(:weigh_flour, 0), job(:rub_pastry, 899, lane: 1)])
}

test "a step waits for every branch, and another copy's won't do" {
  (eggs, swirl) = (job(:crack_eggs, 0), job(:swirl_eggs, 1200))
  expect is_prepared(:swirl_eggs, [eggs, job(:grate_cheese, 0, lane: 1), swirl])
  expect not is_prepared(:swirl_eggs, [eggs, job(:grate_cheese, 1, lane: 1), swirl])
  expect not is_prepared(:swirl_eggs, [eggs, job(:grate_cheese, 0, lane: 1, copies: [1]), swirl])
}

test "a copy may be finished just as it's wanted, but not a second later" {
  cue = each(0, 20, 899)
  expect is_prepared(:weigh_flour, [job(:weigh_flour, 28_800 - 900 + cue)], cue: cue)
  expect not is_prepared(:weigh_flour, [job(:weigh_flour, 28_800 - 899 + cue)], cue: cue)
}

test "however late a copy is wanted, it has just 15 minutes' grace" {
  cue = each(900, 901, 1500)
  expect is_prepared(:weigh_flour, [job(:weigh_flour, 28_800)], cue: cue)
  expect not is_prepared(:weigh_flour, [job(:weigh_flour, 28_801)], cue: cue)
}

test "doing a step again, in order, doesn't excuse having done it too soon" {
  too_soon = [job(:rub_pastry, 0), job(:chill_pastry, 1800)]
  in_order = [job(:weigh_flour, 8000), job(:rub_pastry, 9000)]
  expect not is_prepared(:chill_pastry, too_soon[..] + in_order)
}

test "a saved timetable can't double-book the kitchen, or use what it lacks" {
  expect read_back([job(:bake_tarts, 0), job(:bake_tarts, 3600, copies: [1])]) is not none
  expect read_back([job(:bake_tarts, 0), job(:bake_tarts, 3599, copies: [1])]) is none
  expect read_back([job(:bake_tarts, 0, lane: 1)]) is none
  expect read_back([job(:weigh_flour, 0, lane: 2)]) is none
}
