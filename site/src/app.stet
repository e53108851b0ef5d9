import widgets/dialog
import widgets/toasts
import widgets/tooltips
import ./game
import ./views/gallery { Gallery }
import ./views/help { Help }
import ./views/masthead { Masthead }
import ./views/planner { Planner }
import ./views/progress { Finale }
import ./views/review { Review }
import ./views/welcome { Welcome }

// No screen wipes a series unless the player has just agreed to that.
claim before game.start_series() {
  dialog.confirm returned true or game.has_series returned false
}

live is_planning = game.is_started and game.current.phase is :planning
live is_reviewing = game.current.phase is :reviewing(_)

// Every change of screen flips one of these. A new screen begins at its top, and with the focus.
task enter_screen {
  restart on @is_planning, @is_reviewing

  Window.focus("screen")
  Window.scroll_to("top")
}

view Page() {
  var shows_help = false

  <div class="game light">
    <Masthead on.help={@shows_help = true}/>
    if game.is_started { <Screen is_covered={@shows_help}/> } else { <Welcome/> }
    if @shows_help { <Help on.close={@shows_help = false}/> }
    <dialog.ConfirmDialog/>
    <toasts.ToastList/>
    <tooltips.Tooltips/>
  </div>
}

view Screen(is_covered: Bool) {
  match game.current.phase {
    :planning => <Planner/>
    // A tab that was frozen can go straight from one broadcast to another, which has its own clock.
    :on_air(broadcast) => <Gallery
      broadcast={broadcast}
      is_covered={is_covered}
      key={(game.current.episode_number(), broadcast.episode)}
    />
    :reviewing(broadcast) => if game.current.history.last() is some(aired) {
      <Review broadcast={broadcast} aired={aired}/>
    }
    :finished => <Finale/>
  }
}
