// The morning after a broadcast: the rating, the money, and anything that's been earned.
import ../art/plates { DishPicture }
import ../art/rosette { Rosette }
import ../format
import ../game
import ../letters { postbag }
import ../rules/aired { Aired }
import ../rules/broadcast { Broadcast, advertising, channel_fee }
import ../rules/commissions { Commission, advance_for }
import ../rules/dishes { Dish }
import ../rules/series { episodes_in_series }
import ./graph { Graph }
import ./ledger { Entry, Ledger }

pub view Review(broadcast: Broadcast, aired: Aired) {
  live curve = broadcast.audience()
  live number = game.current.history.size

  <main id="screen" class="review" tabindex="-1">
    <div class="column">
      <section class="monitor" aria-label="Audience">
        <h2>"The overnight ratings"</h2>
        <dl class="meters">
          <div><dt>"Average"</dt><dd id="rating">{format.viewers(aired.rating)}</dd></div>
          <div><dt>"Peak"</dt><dd id="peak">{format.viewers(@curve.max() else 0)}</dd></div>
          <div><dt>"Made earlier"</dt><dd id="copies">"{aired.copies}"</dd></div>
        </dl>
        <Graph broadcast={broadcast} curve={@curve} now={@curve.size - 1}/>
      </section>
    </div>
    <div class="column">
      if aired.commission is some(commission) {
        <Outcome commission={commission} aired={aired} is_last={@number == episodes_in_series}/>
      }
      if @number < episodes_in_series { <Channel aired={aired}/> }
      <section class="panel">
        <h2>"The accounts"</h2>
        <Ledger total="On the episode" entries={accounts(broadcast, aired)}/>
      </section>
      <button class="cue" on.click={game.move_on()}>
        if @number < episodes_in_series { "Plan episode {@number + 1}" } else { "End the series" }
      </button>
    </div>
    <Postbag broadcast={broadcast}/>
  </main>
}

view Outcome(commission: Commission, aired: Aired, is_last: Bool) {
  live target = commission.target(aired.slot, aired.is_trailed)

  <section id="outcome" class="panel outcome" class.promoted={aired.has_rosette()}>
    if aired.has_rosette() {
      <Rosette/>
      <div>
        <h2>"A rosette for {commission.label}!"</h2>
        <p>
          "You reached its target of {format.viewers(@target)}."
          if not is_last { " The channel will trail your next episode." }
        </p>
      </div>
    } else {
      <div>
        <h2>"No rosette for {commission.label}"</h2>
        <p>
          "You were {format.viewers(@target - aired.rating)} short of its target of {format.viewers(@target)}. You keep the advance."
        </p>
      </div>
    }
  </section>
}

view Postbag(broadcast: Broadcast) {
  <section class="postbag" aria-label="Viewers' letters">
    for letter in postbag(broadcast.episode.rundown.scenes, broadcast.stale) {
      <blockquote class.praise={letter.is_praise}>
        <p>{letter.words}</p><footer>{letter.from}</footer>
      </blockquote>
    }
  </section>
}

fn accounts(broadcast: Broadcast, aired: Aired) -> List<Entry> {
  bill = broadcast.episode.bill
  entries = [
    Entry { label: "The channel's fee", pence: channel_fee },
    Entry { label: "The channel's advance", pence: advance_for(aired.commission) },
    Entry { label: "Advertising", pence: advertising(aired.rating) },
    Entry { label: broadcast.sponsor?.label else "Sponsor", pence: broadcast.sponsorship() },
    Entry { label: "Ingredients", pence: -bill.groceries() },
    Entry { label: "Assistants", pence: -bill.wages() },
    Entry { label: "New ovens", pence: -bill.new_ovens() },
  ]
  entries.filter(entry => entry.pence != 0)
}

view Channel(aired: Aired) {
  live slot = game.current.slot()

  <section id="channel" class="panel" class.promoted={@slot != aired.slot}>
    if @slot != aired.slot {
      <h2>"You're moving to {@slot.label}!"</h2>
      <p>"That's {@slot.seconds / 60} minutes to fill, and these join the cookbook."</p>
      <div class="new-dishes">
        for dish in Dish.all.filter(
          it => it.is_unlocked(@slot) and not it.is_unlocked(aired.slot)
        ) {
          <figure><DishPicture dish={dish}/><figcaption>{dish.label}</figcaption></figure>
        }
      </div>
    } else if @slot.next() is some(next) {
      <h2>"Same time next week"</h2>
      <p>
        "The channel wants an average of {format.viewers(next.earned_at)} before it gives you {next.label}."
      </p>
    } else {
      <h2>"Saturday night is yours"</h2>
      <p>
        "There's no better slot. Your best average so far is {format.viewers(game.current.best_rating())}."
      </p>
    }
    for sponsor in game.current.new_sponsors() {
      <p class="new-offer"><strong>{sponsor.label}</strong> " would like to sponsor you."</p>
    }
  </section>
}
