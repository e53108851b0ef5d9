import ../format
import ../game
import ../rules/series { episodes_in_series }

pub view Masthead() {
  <header id="top">
    <h1>"One I Made " <em>"Earlier"</em></h1>
    <dl>
      <div>
        <dt>"Episode"</dt>
        <dd id="episode">"{game.current.episode_number()} of {episodes_in_series}"</dd>
      </div>
      <div><dt>"Slot"</dt><dd id="slot">{game.current.slot().label}</dd></div>
      if game.current.slot().next() is some(next) {
        <div><dt>"Viewer target"</dt><dd id="target">{format.viewers(next.earned_at)}</dd></div>
      }
      <div><dt>"In the tin"</dt><dd id="cash">{format.pounds(game.current.cash)}</dd></div>
    </dl>
  </header>
}
