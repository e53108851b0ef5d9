// A plan for an episode, and the episode that it becomes once it has passed every check. Only an
// Episode can be broadcast.
import json { Json }
import ./bill { Bill, Larder, consumed, stock }
import ./commissions { Commission }
import ./course { Course, Double, Scene, credits_seconds }
import ./ingredients { Ingredient }
import ./rundown {
  Rundown, doubles_for, planned_script, script, spare_seconds, start_of, wrapped_up,
}
import ./scheduler { more_help_meets_every_reveal, schedule }
import ./slots { Slot }
import ./timetable {
  Job, Kitchen, Ovens, Timetable, backstage_seconds, grace_seconds, is_done_in_turn,
}

pub type Episode {
  pub readonly rundown: Rundown,
  pub readonly timetable: Timetable,
  pub readonly bill: Bill,
}
  // Each reveal has a copy of its own, which had time to be prepared.
  claim every index in 0..@rundown.scenes.size { is_supplied(@rundown.scenes, index, @timetable) }
  // The bill is for the kitchen that prepared the copies, and for all of their ingredients.
  claim @bill.kitchen == @timetable.kitchen and @bill.covers(@rundown.scenes)

pub Episode is Json

// Whether the copy that this scene reveals, if any, is ready as the scene begins.
fn is_supplied(scenes: [Scene], index: Size, timetable: Timetable) -> Bool {
  spec number = scenes[..index].count(scene => scene is :reveal(_, _))
  spec cue = scenes[..index].sum(scene => scene.seconds())
  claim result
    == if scenes[index] is :reveal(_, last) {
      every step in last.from_scratch() { is_done_in_turn(timetable.jobs, step, number, cue) }
    } else {
      true
    }

  :reveal(_, step) = scenes[index] else return true
  timetable.prepares(doubles_for(scenes[..index]).size, step, start_of(scenes, index))
}

// Whether every copy that these scenes reveal is ready when it's wanted.
pub fn is_in_time(scenes: [Scene], timetable: Timetable) -> Bool {
  claim result == meet_every_reveal(timetable.jobs, scenes)

  for index in 0..scenes.size {
    if not is_supplied(scenes, index, timetable) { return false }
  }

  true
}

// That depends only on the jobs, and not on how much of the kitchen is idle.
pub spec fn meet_every_reveal(jobs: [Job], scenes: [Scene]) -> Bool {
  opaque

  every index, scene in scenes {
    if scene is :reveal(_, last) {
      number = scenes[..index].count(it => it is :reveal(_, _))
      cue = scenes[..index].sum(it => it.seconds())
      every step in last.from_scratch() { is_done_in_turn(jobs, step, number, cue) }
    }
  }
}

// At no second of a broadcast is the host showing a copy that backstage is still cooking.
pub proof fn nothing_is_shown_half_cooked(episode: Episode, second: Int) {
  require 0 <= second < episode.rundown.slot.seconds

  spec index = episode.rundown.index_at(second)
  spec number = episode.rundown.scenes[..index].count(scene => scene is :reveal(_, _))
  claim if episode.rundown.scenes[index] is :reveal(_, last) {
    every job in episode.timetable.jobs {
      if last.from_scratch().has(job.batch.step) and job.batch.copies.has(number) {
        job.start + backstage_seconds(job.batch) <= 8 * 60 * 60 + second
      }
    }
  }

  prove is_supplied(episode.rundown.scenes, index, episode.timetable)
}

// Copies that are all ready by air time are in time for their reveals, wherever those come.
pub proof fn ready_by_air_time_is_enough(scenes: [Scene], index: Size, timetable: Timetable) {
  require index < scenes.size
  require every number, double in doubles_for(scenes) { timetable.prepares(number, double.step, 0) }

  claim is_supplied(scenes, index, timetable)
}

pub fn Episode.meets(self, commission: Commission) -> Bool {
  commission.is_met(@rundown.scenes, @rundown.slot, @bill.total())
}

pub type Refusal = nothing_to_cook | overruns | not_ready | terms_not_met | too_dear | not_planning

// What a menu would come to. It may well be too long, too slow or too dear.
pub data Draft { slot: Slot, scenes: List<Scene>, timetable: Timetable, bill: Bill }

pub fn Draft.new(
  menu: [Course],
  slot: Slot,
  kitchen: Kitchen,
  larder: Larder,
  ovens_owned: Ovens,
) -> Draft {
  scenes = script(menu)
  bill = Bill(scenes, kitchen, larder, ovens_owned)
  Draft { slot, timetable: schedule(scenes, kitchen), scenes, bill }
}

pub fn Draft.doubles(self) -> List<Double> { doubles_for(@scenes) }

pub fn Draft.spare_seconds(self) -> Int { spare_seconds(@scenes, @slot) }

pub fn Draft.meets(self, commission: Commission) -> Bool {
  commission.is_met(wrapped_up(@scenes, @slot), @slot, @bill.total())
}

// The index of each scene that would reveal a copy that isn't ready.
pub fn Draft.late_reveals(self) -> List<Size> {
  List
    .filled_by(@scenes.size, index => Size(index))
    .filter(index => not is_supplied(@scenes, index, @timetable))
}

pub fn Draft.late_copies(self) -> Int { @late_reveals().size }

// Whether every copy is ready in time, but only because backstage carries on after air time.
pub fn Draft.uses_grace(self) -> Bool {
  0 < @timetable.overtime() <= grace_seconds and @late_copies() == 0
}

// Whether it fits its slot, and every copy is ready in time.
pub spec fn Draft.can_be_made(self) -> Bool {
  opaque

  @scenes.sum(scene => scene.seconds()) + credits_seconds <= @slot.seconds
    and every index in 0..@scenes.size { is_supplied(@scenes, index, @timetable) }
}

// Paying for another oven or assistant never makes a plan too late to air.
pub proof fn more_help_never_stops_a_plan(
  menu: [Course],
  slot: Slot,
  kitchen: Kitchen,
  larger: Kitchen,
  larder: Larder,
  ovens_owned: Ovens,
) {
  require larger.ovens >= kitchen.ovens and larger.assistants >= kitchen.assistants

  claim if Draft.new(menu, slot, kitchen, larder, ovens_owned) returns before {
    if Draft.new(menu, slot, larger, larder, ovens_owned) returns after {
      if before.can_be_made() { after.can_be_made() }
    }
  }

  more_help_meets_every_reveal(script(menu), kitchen, larger)
  if Draft.new(menu, slot, kitchen, larder, ovens_owned) returns draft { what_can_be_made(draft) }
}

proof fn what_can_be_made(draft: Draft) {
  spec fits = draft.scenes.sum(scene => scene.seconds()) + credits_seconds <= draft.slot.seconds
  claim draft.can_be_made() == (fits and meet_every_reveal(draft.timetable.jobs, draft.scenes))
}

// The padding and the credits reveal nothing, and move no reveal.
proof fn endings_need_no_copies(scenes: [Scene], rundown: Rundown, timetable: Timetable) {
  require rundown.follows(scenes)

  claim every index in 0..rundown.scenes.size {
    is_supplied(rundown.scenes, index, timetable)
      == (index >= scenes.size or is_supplied(scenes, index, timetable))
  }
}

pub fn Episode.produce(
  menu: [Course],
  slot: Slot,
  kitchen: Kitchen,
  larder: Larder,
  ovens_owned: Ovens,
) -> Episode fails Refusal {
  claim if succeeds {
    result.rundown.slot == slot and result.bill.ovens_owned == ovens_owned
  }

  claim if succeeds {
    result.rundown.follows(planned_script(menu)) and result.timetable.kitchen == kitchen
  }

  claim if succeeds {
    every line in result.bill.purchases { line.in_larder == stock(larder, line.ingredient) }
  }

  // The planner shows the draft, so that has to agree about what can be made and what it costs.
  claim if Draft.new(menu, slot, kitchen, larder, ovens_owned) returns draft {
    succeeds == (not menu.is_empty() and draft.can_be_made())
  }

  claim if Draft.new(menu, slot, kitchen, larder, ovens_owned) returns draft {
    if succeeds { identical(result.bill, draft.bill) }
  }

  claim if Draft.new(menu, slot, kitchen, larder, ovens_owned) returns draft {
    if succeeds {
      result.rundown.scenes == wrapped_up(draft.scenes, draft.slot)
    }
  }

  if menu.is_empty() { fail Refusal.nothing_to_cook }
  rundown = Rundown.fit(script(menu), slot) else fail Refusal.overruns

  // A draft leaves out the padding and the credits, which need no ingredients.
  prove every ingredient: Ingredient {
    rundown.scenes.sum(scene => consumed(scene, ingredient))
      == script(menu).sum(scene => consumed(scene, ingredient))
  }

  timetable = schedule(script(menu), kitchen)
  proof endings_need_no_copies(script(menu), rundown, timetable)
  for index in 0..rundown.scenes.size {
    if not is_supplied(rundown.scenes, index, timetable) { fail Refusal.not_ready }
  }

  Episode { bill: Bill(rundown.scenes, kitchen, larder, ovens_owned), rundown, timetable }
}
