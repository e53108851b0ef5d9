import widgets/toasts
import widgets/tooltips
import ./game
import ./views/gallery { Gallery }
import ./views/masthead { Masthead }
import ./views/planner { Planner }
import ./views/progress { Finale }
import ./views/review { Review }

live is_planning = game.current.phase is :planning
live is_reviewing = game.current.phase is :reviewing(_)

// Every change of screen flips one of these. A new screen begins at its top, and with the focus.
task enter_screen {
  restart on @is_planning, @is_reviewing

  Window.focus("screen")
  Window.scroll_to("top")
}

view Page() {
  <div class="game light">
    <Masthead/>
    match game.current.phase {
      :planning => <Planner/>
      :on_air(broadcast) => <Gallery broadcast={broadcast}/>
      :reviewing(broadcast) => if game.current.history.last() is some(aired) {
        <Review broadcast={broadcast} aired={aired}/>
      }
      :finished => <Finale/>
    }
    <toasts.ToastList/>
    <tooltips.Tooltips/>
  </div>
}
