// The first screen, where the host shows how the trick is done.
import ../art/television { Television }
import ../game
import ../rules/course { Scene }

const demonstration: List<(Scene, Text)> = [
  (:reveal(:pie, :bake_pie), "And here's one I made earlier!"),
  (:cook(:pie, :rub_pastry, :steady), "First, we rub the butter into the flour."),
  (:cook(:pie, :pour_ale, :steady), "Some for the pot, and some for Marjorie."),
  (:cook(:pie, :bake_pie, :steady), "Now it only needs another five hours…"),
]

pub view Welcome() {
  var shot = 0

  task demonstrate {
    while not Window.matches_media("(prefers-reduced-motion: reduce)") {
      await sleep(3s)
      @shot = (@shot + 1) % demonstration.size
    }
  }

  <main id="screen" class="spread" tabindex="-1">
    <Television slot={:lunchtime} scene={demonstration[@shot].0} subtitle={demonstration[@shot].1}/>
    <section>
      <h2>"The pie takes six hours. You have twelve minutes."</h2>
      <p>
        "You produce Marjorie's cooking show. She can skip any wait on air, so long as you've paid for another copy of the dish, cooked that far backstage."
      </p>
      <p>
        "Cut the recipes, mind the budget, and get from Tuesday lunchtime to Saturday night in eight episodes."
      </p>
      if game.is_save_unreadable {
        <p class="alert warning">
          "Your saved series couldn't be read, so this will be a new one."
        </p>
      }
      <button class="cue" on.click={game.start_first_series()}>"Plan the first episode"</button>
    </section>
  </main>
}
