// Whether a timetable has every copy in time. The floor manager, the planner and the check before a
// broadcast all ask here. A copy is *in time* if it's finished by its reveal and within the grace,
// and *ready* only if it's finished by air time.
import ./course { Scene }
import ./rundown { Rundown, copies_for, start_of }
import ./timetable { Job, Timetable, is_done_in_turn }

// What's `cutting_it_fine` is in time, but only because backstage carries on after air time.
pub type Readiness = ready | cutting_it_fine | late

pub fn Readiness.of(scenes: [Scene], timetable: Timetable) -> Readiness {
  claim (result == :late) == not meet_every_reveal(timetable.jobs, scenes)
  claim (result == :ready) == (result != :late and timetable.overtime() <= 0)

  // The planner marks just the copies that aren't ready, so a late plan always has one to show.
  spec are_all_ready = every number, dish_copy in copies_for(scenes) {
    timetable.has_ready(number, dish_copy.step)
  }

  claim if result == :late { not are_all_ready }

  if first_missed_reveal(scenes, timetable) is some(index) {
    proof if are_all_ready { ready_by_air_time_is_enough(scenes, index, timetable) }
    return :late
  }

  if timetable.overtime() > 0 { :cutting_it_fine } else { :ready }
}

pub fn is_in_time(scenes: [Scene], timetable: Timetable) -> Bool {
  claim result == meet_every_reveal(timetable.jobs, scenes)

  first_missed_reveal(scenes, timetable) is none
}

// The index of the first scene that would reveal a copy that isn't in time.
pub fn first_missed_reveal(scenes: [Scene], timetable: Timetable) -> Size? {
  claim (result is none) == every index in 0..scenes.size { is_supplied(scenes, index, timetable) }
  claim if result is some(missed) {
    missed < scenes.size and not is_supplied(scenes, missed, timetable)
  }

  for index in 0..scenes.size {
    if not is_supplied(scenes, index, timetable) { return index }
  }

  none
}

// Whether the copy that this scene reveals, if any, is in time.
fn is_supplied(scenes: [Scene], index: Size, timetable: Timetable) -> Bool {
  spec number = scenes[..index].count(scene => scene is :reveal(_, _))
  spec cue = scenes[..index].sum(scene => scene.seconds())
  claim result
    == if scenes[index] is :reveal(_, last) {
      every step in last.from_scratch() { is_done_in_turn(timetable.jobs, step, number, cue) }
    } else {
      true
    }

  :reveal(_, step) = scenes[index] else return true
  timetable.prepares(copies_for(scenes[..index]).size, step, start_of(scenes, index))
}

// README.md's rule, which the claims go by. It takes only the jobs, so it can't matter how much of
// the kitchen is idle.
pub spec fn meet_every_reveal(jobs: [Job], scenes: [Scene]) -> Bool {
  opaque

  every index, scene in scenes {
    if scene is :reveal(_, last) {
      number = scenes[..index].count(it => it is :reveal(_, _))
      cue = scenes[..index].sum(it => it.seconds())
      every step in last.from_scratch() { is_done_in_turn(jobs, step, number, cue) }
    }
  }
}

// Copies that are all ready by air time are in time for their reveals, wherever those come.
// `Readiness.of` rests on this, for its claim that a late plan has a copy to mark.
proof fn ready_by_air_time_is_enough(scenes: [Scene], index: Size, timetable: Timetable) {
  require index < scenes.size
  require every number, dish_copy in copies_for(scenes) {
    timetable.has_ready(number, dish_copy.step)
  }

  claim is_supplied(scenes, index, timetable)

  if scenes[index] is :reveal(_, step) {
    prove timetable.has_ready(copies_for(scenes[..index]).size, step)
  }
}

// The padding and the credits reveal nothing, and move no reveal.
pub proof fn endings_need_no_copies(scenes: [Scene], rundown: Rundown, timetable: Timetable) {
  require rundown.follows(scenes)

  claim every index in 0..rundown.scenes.size {
    is_supplied(rundown.scenes, index, timetable)
      == (index >= scenes.size or is_supplied(scenes, index, timetable))
  }

  claim is_in_time(rundown.scenes, timetable) == is_in_time(scenes, timetable)
}
