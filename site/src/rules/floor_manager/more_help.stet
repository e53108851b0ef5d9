// The proof that another oven or assistant never makes a plan too late. It holds because the
// scheduler tries every part of a kitchen, and a larger kitchen has all the parts of a smaller one.
import ../course { Scene }
import ../readiness { meet_every_reveal }
import ../timetable { Job, Kitchen }
import ./scheduler { schedule }

pub proof fn more_help_meets_every_reveal(scenes: [Scene], kitchen: Kitchen, larger: Kitchen) {
  require larger.includes(kitchen)

  claim if schedule(scenes, kitchen) returns before {
    if schedule(scenes, larger) returns after {
      if meet_every_reveal(before.jobs, scenes) { meet_every_reveal(after.jobs, scenes) }
    }
  }

  if schedule(scenes, larger) returns after { no_work_is_for_no_reveals(scenes, after.jobs) }
}

// What can air with no assistant has no reveals, so any timetable will do for it.
proof fn no_work_is_for_no_reveals(scenes: [Scene], jobs: [Job]) {
  claim if meet_every_reveal([], scenes) { meet_every_reveal(jobs, scenes) }
}
