// A plan for an episode, and the episode that it becomes once it has passed every check. Only an
// Episode can be broadcast.
import json { Json }
import ./bill { Bill, Larder, consumed, stock }
import ./commissions { Commission }
import ./course { Course, DishCopy, Scene, credits_seconds }
import ./floor_manager/more_help { more_help_meets_every_reveal }
import ./floor_manager/scheduler { schedule }
import ./ingredients { Ingredient }
import ./readiness { Readiness, endings_need_no_copies, is_in_time, meet_every_reveal }
import ./rundown { Rundown, copies_for, planned_script, script, spare_seconds, wrapped_up }
import ./slots { Slot }
import ./timetable { Job, Kitchen, Ovens, Timetable, backstage_seconds, prep_seconds }

pub type Episode {
  pub readonly rundown: Rundown,
  pub readonly timetable: Timetable,
  pub readonly bill: Bill,
}
  // Each reveal has a copy of its own, which had time to be prepared.
  claim is_in_time(@rundown.scenes, @timetable)
  // The bill is for the kitchen that prepared the copies, and for all of their ingredients.
  claim @bill.kitchen == @timetable.kitchen and @bill.covers(@rundown.scenes)

pub Episode is Json

// At no second of a broadcast is the host showing a copy that backstage is still cooking.
pub proof fn nothing_is_shown_half_cooked(episode: Episode, second: Int) {
  require 0 <= second < episode.rundown.slot.seconds

  spec index = episode.rundown.index_at(second)
  spec number = episode.rundown.scenes[..index].count(scene => scene is :reveal(_, _))
  claim if episode.rundown.scenes[index] is :reveal(_, last) {
    every job in episode.timetable.jobs {
      if last.from_scratch().has(job.batch.step) and job.batch.copies.has(number) {
        job.start + backstage_seconds(job.batch) <= 8 * 60 * 60 + second
      }
    }
  }

  prove meet_every_reveal(episode.timetable.jobs, episode.rundown.scenes)
}

pub fn Episode.meets(self, commission: Commission) -> Bool {
  commission.is_met(@rundown.scenes, @rundown.slot, @bill.total())
}

pub type Refusal = nothing_to_cook | overruns | too_late | terms_not_met | too_dear | not_planning

// What a menu would come to. It may well be too long, too slow or too dear.
pub data Draft {
  slot: Slot,
  scenes: List<Scene>,
  timetable: Timetable,
  readiness: Readiness,
  bill: Bill,
}

pub fn Draft.new(
  menu: [Course],
  slot: Slot,
  kitchen: Kitchen,
  larder: Larder,
  ovens_owned: Ovens,
) -> Draft {
  scenes = script(menu)
  bill = Bill(scenes, kitchen, larder, ovens_owned)
  timetable = schedule(scenes, kitchen)
  Draft { slot, readiness: Readiness.of(scenes, timetable), scenes, timetable, bill }
}

pub fn Draft.copies(self) -> List<DishCopy> { copies_for(@scenes) }

pub fn Draft.spare_seconds(self) -> Int { spare_seconds(@scenes, @slot) }

pub fn Draft.meets(self, commission: Commission) -> Bool {
  commission.is_met(wrapped_up(@scenes, @slot), @slot, @bill.total())
}

// A copy or a job that's still going at air time is as late as the whole plan, and any other is
// ready.
pub fn Draft.readiness_of_copy(self, number: Size, dish_copy: DishCopy) -> Readiness {
  if @timetable.has_ready(number, dish_copy.step) { :ready } else { @readiness }
}

pub fn Draft.readiness_of_job(self, job: Job) -> Readiness {
  if job.end() <= prep_seconds { :ready } else { @readiness }
}

// Whether it fits its slot, and every copy is in time.
pub spec fn Draft.can_be_made(self) -> Bool {
  opaque

  @scenes.sum(scene => scene.seconds()) + credits_seconds <= @slot.seconds
    and meet_every_reveal(@timetable.jobs, @scenes)
}

// Paying for another oven or assistant never makes a plan too late to air.
pub proof fn more_help_never_stops_a_plan(
  menu: [Course],
  slot: Slot,
  kitchen: Kitchen,
  larger: Kitchen,
  larder: Larder,
  ovens_owned: Ovens,
) {
  require larger.ovens >= kitchen.ovens and larger.assistants >= kitchen.assistants

  claim if Draft.new(menu, slot, kitchen, larder, ovens_owned) returns before {
    if Draft.new(menu, slot, larger, larder, ovens_owned) returns after {
      if before.can_be_made() { after.can_be_made() }
    }
  }

  more_help_meets_every_reveal(script(menu), kitchen, larger)
}

pub fn Episode.produce(
  menu: [Course],
  slot: Slot,
  kitchen: Kitchen,
  larder: Larder,
  ovens_owned: Ovens,
) -> Episode fails Refusal {
  claim if succeeds {
    result.rundown.slot == slot and result.bill.ovens_owned == ovens_owned
  }

  claim if succeeds {
    result.rundown.follows(planned_script(menu)) and result.timetable.kitchen == kitchen
  }

  claim if succeeds {
    every line in result.bill.purchases { line.in_larder == stock(larder, line.ingredient) }
  }

  // The planner shows the draft, so that has to agree about what can be made and what it costs.
  claim if Draft.new(menu, slot, kitchen, larder, ovens_owned) returns draft {
    succeeds == (not menu.is_empty() and draft.can_be_made())
  }

  claim if Draft.new(menu, slot, kitchen, larder, ovens_owned) returns draft {
    if succeeds { identical(result.bill, draft.bill) }
  }

  claim if Draft.new(menu, slot, kitchen, larder, ovens_owned) returns draft {
    if succeeds {
      result.rundown.scenes == wrapped_up(draft.scenes, draft.slot)
    }
  }

  if menu.is_empty() { fail Refusal.nothing_to_cook }
  rundown = Rundown.fit(script(menu), slot) else fail Refusal.overruns

  // A draft leaves out the padding and the credits, which need no ingredients.
  prove every ingredient: Ingredient {
    rundown.scenes.sum(scene => consumed(scene, ingredient))
      == script(menu).sum(scene => consumed(scene, ingredient))
  }

  timetable = schedule(script(menu), kitchen)
  proof endings_need_no_copies(script(menu), rundown, timetable)
  if not is_in_time(rundown.scenes, timetable) { fail Refusal.too_late }
  Episode { bill: Bill(rundown.scenes, kitchen, larder, ovens_owned), rundown, timetable }
}
