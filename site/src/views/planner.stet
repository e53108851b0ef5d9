// The production office, where the next episode is planned.
import ../game
import ./desk { Desk }
import ./recipe { Recipe }

pub view Planner() {
  <main>
    <div class="office">
      for course in game.current.plan.menu { <Recipe course={course}/> }
    </div>
    <Desk/>
  </main>
}
