import icons { Icon }
import ../band
import ../format
import ../game
import ../rules/series { episodes_in_series }

pub view Masthead(on.help) {
  <header id="top">
    <h1>"One I Made " <em>"Earlier"</em></h1>
    if game.is_started {
      <Figures/>
      <div>
        <button
          class="ghost icon"
          aria-label="Mute"
          data-tip="Mute"
          aria-pressed={band.is_muted}
          on.click={band.toggle_mute()}
        >
          if band.is_muted { <Icon name={icons.volume_x}/> } else { <Icon name={icons.volume_2}/> }
        </button>
        <button
          class="ghost icon"
          aria-label="How to play"
          data-tip="How to play"
          on.click={on.help()}
        >
          <Icon name={icons.circle_question_mark}/>
        </button>
      </div>
    }
  </header>
}

view Figures() {
  <dl>
    <div>
      <dt>"Episode"</dt>
      <dd id="episode">"{game.current.episode_number()} of {episodes_in_series}"</dd>
    </div>
    <div><dt>"Slot"</dt><dd>{game.current.slot().label}</dd></div>
    if game.current.slot().next() is some(next) {
      <div><dt>"Viewer target"</dt><dd id="target">{format.viewers(next.earned_at)}</dd></div>
    }
    <div><dt>"In the tin"</dt><dd id="cash">{format.pounds(game.current.cash)}</dd></div>
  </dl>
}
