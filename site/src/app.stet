import widgets/tooltips
import ./views/masthead { Masthead }
import ./views/planner { Planner }

view Page() {
  <div class="game light">
    <Masthead/>
    <Planner/>
    <tooltips.Tooltips/>
  </div>
}
