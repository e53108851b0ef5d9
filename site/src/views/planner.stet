// The production office, where the next episode is planned.
import ./backstage { Backstage }
import ./desk { Desk }
import ./menu { Menu }

pub view Planner() {
  <main>
    <div class="office">
      <Menu/>
      <section class="panel"><Backstage/></section>
    </div>
    <Desk/>
  </main>
}
