// Measures how often the floor manager calls a plan late that a slower search can air, for
// README.md. It takes a few minutes: `stet build slow/misses.stet && tmp/misses`.
import random
import /site/src/rules/floor_manager/chores { chores_for, due_at_reveals }
import /site/src/rules/floor_manager/scheduler { schedule }
import /site/src/rules/floor_manager/search { search }
import /site/src/rules/random_plans { drawn_kitchen, drawn_menu }
import /site/src/rules/readiness { Readiness }
import /site/src/rules/rundown { copies_for, script }

const plans = 100_000
const slower_tries = 2_000_000

fn main() {
  var rng = random.new(1), ready = 0, in_grace = 0, missed = 0, impossible = 0, undecided = 0
  for _ in 0..plans {
    scenes = script(drawn_menu(edit rng))
    kitchen = drawn_kitchen(edit rng)
    match Readiness.of(scenes, schedule(scenes, kitchen)) {
      :ready => ready += 1
      :cutting_it_fine => in_grace += 1
      :late => {
        chores = chores_for(copies_for(scenes))
        match search(chores, due_at_reveals(chores, scenes), kitchen, slower_tries) {
          :found(_) => missed += 1
          :impossible => impossible += 1
          :undecided => undecided += 1
        }
      }
    }
  }

  Console.print("Of {plans} plans, {ready} were ready by air time, and {in_grace} used the grace.")
  Console.print(
    "Of the rest, {missed} could have aired, {impossible} couldn't, and {undecided} are undecided."
  )
}
