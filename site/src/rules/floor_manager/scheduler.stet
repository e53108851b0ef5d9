// The floor manager, who hands out the backstage work. This only proposes. A Timetable can't hold a
// clash, and each copy is checked against it before a broadcast.
//
// The rule of thumb and the search can both do worse with more help, so this file chooses among the
// timetables for each *part* of the kitchen, which is what's in use when some or none is left idle.
import ../course { Scene }
import ../readiness { Readiness, meet_every_reveal }
import ../rundown { copies_for }
import ../timetable { Kitchen, Timetable }
import ./search { might_finish }
import ./work { Work }

pub fn schedule(scenes: [Scene], kitchen: Kitchen) -> Timetable {
  claim result.kitchen == kitchen

  choose_timetable(Work(copies_for(scenes)), scenes, kitchen)
}

// A plan keeps its quickest timetable if that's ready by air time, or if none is found that can
// air.
fn choose_timetable(work: Work, scenes: [Scene], kitchen: Kitchen) -> Timetable {
  spec the_quickest = quickest_for_air_time(work, kitchen)
  spec quickest_airs = meet_every_reveal(the_quickest.jobs, scenes)
  spec result_airs = meet_every_reveal(result.jobs, scenes)
  claim result.kitchen == kitchen
  claim if quickest_airs { result_airs and result.finish() <= the_quickest.finish() }
  claim if quickest_airs and the_quickest.overtime() <= 0 { result == the_quickest }
  claim if not result_airs { result == the_quickest }
  claim if kitchen.assistants == 0 {
    result.jobs.is_empty()
  } else {
    result_airs == airs_in_some_part(work, scenes, kitchen)
  }

  quickest = quickest_for_air_time(work, kitchen)
  to_beat: Timetable? = match Readiness.of(scenes, quickest) {
    :ready => return quickest
    :cutting_it_fine => quickest
    :late => none
  }

  earliest_that_can_air(work, scenes, kitchen, to_beat) else quickest
}

// The first to finish of the parts' timetables that aim at air time, whether or not it can air.
fn quickest_for_air_time(work: Work, kitchen: Kitchen) -> Timetable {
  claim result.kitchen == kitchen
  claim if kitchen.assistants == 0 {
    result.jobs.is_empty()
  } else {
    any part in kitchen.parts() {
      work.aim_at_air_time(part) returns _ and work.aim_at_air_time(part).jobs == result.jobs
    }
  }

  // Every recipe begins with work for a pair of hands.
  if kitchen.assistants == 0 { return Timetable(kitchen) }

  var quickest = work.aim_at_air_time(kitchen)
  for part in kitchen.parts() {
    if part == kitchen or not might_beat(work, part, quickest) { continue }
    tried = work.aim_at_air_time(part)
    if tried.finish() < quickest.finish() { quickest = tried.moved_to(kitchen) }
  }

  quickest
}

// The first to finish of `to_beat` and the parts' timetables that have every copy in time.
fn earliest_that_can_air(
  work: Work,
  scenes: [Scene],
  kitchen: Kitchen,
  to_beat: Timetable?,
) -> Timetable? {
  proved require if to_beat is some(rival) { is_usable(rival, scenes, kitchen) }
  claim if result is some(found) { is_usable(found, scenes, kitchen) }
  claim if to_beat is some(rival) {
    result is some(found) and found.finish() <= rival.finish()
  } else {
    (result is not none) == airs_in_some_part(work, scenes, kitchen)
  }

  var earliest = to_beat
  parts = kitchen.parts()
  for at, part in parts {
    invariant if earliest is some(found) { is_usable(found, scenes, kitchen) }
    invariant if to_beat is some(rival) {
      earliest is some(found) and found.finish() <= rival.finish()
    } else {
      (earliest is not none) == any earlier in parts[..at] { work.airs_in(earlier, scenes) }
    }

    if earliest is some(leader) and not might_beat(work, part, leader) { continue }
    tried = work.find_in_time(part, scenes) else continue
    if earliest is some(leader) and leader.finish() <= tried.finish() { continue }
    earliest = tried.moved_to(kitchen)
  }

  earliest
}

// If this is false, the part has no timetable that finishes sooner, so it isn't worth a try.
fn might_beat(work: Work, part: Kitchen, rival: Timetable) -> Bool {
  might_finish(work.chores, part, rival.finish() - 1)
}

spec fn is_usable(timetable: Timetable, scenes: [Scene], kitchen: Kitchen) -> Bool {
  timetable.kitchen == kitchen and meet_every_reveal(timetable.jobs, scenes)
}

spec fn airs_in_some_part(work: Work, scenes: [Scene], kitchen: Kitchen) -> Bool {
  any part: Kitchen {
    kitchen.includes(part) and part.assistants > 0 and work.airs_in(part, scenes)
  }
}
