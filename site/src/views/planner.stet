// The production office, where the next episode is planned.
import ./desk { Desk }
import ./menu { Menu }

pub view Planner() {
  <main>
    <div class="office">
      <Menu/>
    </div>
    <Desk/>
  </main>
}
