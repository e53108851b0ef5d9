import widgets/dialog
import ../game

pub view Help(on.close) {
  action start_over() {
    skip if running

    if await game.start_over() { await on.close() }
  }

  <dialog.Dialog class="help" aria-label="How to play" on.close={on.close()}>
    <h2>"How to play"</h2>
    <p>
      <strong>"Skip steps. "</strong>
      "Each skip needs a copy of the dish, cooked that far from its own ingredients. Skipped steps in a row count as one skip."
    </p>
    <p>
      <strong>"Fit the slot. "</strong>
      "You can't air a second over. If you're short, Marjorie fills, and that's waiting. Use − and + to rush a step or linger on it, at a small cost in appeal."
    </p>
    <p>
      <strong>"Be ready. "</strong>
      "Assistants and ovens have eight hours to make every copy. When copies share a step, each extra one adds only a quarter to an assistant's work."
    </p>
    <p>
      <strong>"Cut it fine. "</strong>
      "Backstage has 15 minutes' grace after air time, which costs nothing. Each copy must still be finished by the time that Marjorie brings it out, so the order of the dishes can matter."
    </p>
    <p>
      <strong>"Hold the audience. "</strong>
      "They like steps and dishes with stars, and a serving that they've seen being made. They leave during waits, dull steps, repeats, and two reveals in a row."
    </p>
    <p>
      <strong>"Share a pastry or a sauce. "</strong>
      "Show it for the first dish, and skip it for the next. Viewers count it as seen."
    </p>
    <p>
      <strong>"Take a commission. "</strong>
      "From episode 2, the channel offers up to three, and you may take one. You can't air until its terms are met, or you give it back. Its advance is paid as you go on air, and is yours to keep. Each pays once, and those that you pass over go to the bottom of the deck."
    </p>
    <p>
      <strong>"Win rosettes. "</strong>
      "Reach a commission's target for a rosette. Your next episode is then trailed, so its audience and its commissions' targets are a tenth higher. Six rosettes and 6,500,000 viewers make a television legend."
    </p>
    <p>
      <strong>"Read the charts. "</strong>
      "Tap a bar or point at it to see what it is, or Tab to its row and use ← and →."
    </p>
    <footer>
      <button class="ghost" on.click={start_over()}>"Start over"</button>
      <button class="primary" autofocus on.click={on.close()}>"Back to the show"</button>
    </footer>
  </dialog.Dialog>
}
