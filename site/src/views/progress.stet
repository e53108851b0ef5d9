// How the series is going, and how it ended.
import ../art/plates { DishPicture }
import ../art/rosette { Rosette }
import ../art/television { Television }
import ../format
import ../game
import ../rules/dishes { Dish }
import ../rules/honors { Honor }
import ../rules/series { episodes_in_series }
import ../rules/slots { Slot }

pub view Progress() {
  <RatingsChart/>
  <ol class="ladder">
    for slot in Slot.all {
      <li class.current={slot == game.current.slot()}>
        <strong>{slot.label}</strong>
        <span>"{slot.seconds / 60} min, up to {slot.max_dishes} dishes"</span>
        <span>
          if slot == game.current.slot() {
            "Your slot"
          } else if slot.earned_at > game.current.best_rating() {
            "Needs {format.viewers(slot.earned_at)}"
          }
        </span>
      </li>
    }
  </ol>
  <p class="note">
    "A rating is an episode's average audience. The series is judged by all {episodes_in_series} added together."
  </p>
}

view RatingsChart() {
  <ol class="ratings" aria-label="Ratings by episode">
    for index in 0..episodes_in_series {
      <li>
        <span class="note">"{index + 1}"</span>
        if game.current.history.get(index) is some(aired) {
          <span class="track">
            <i style.width="{100 * aired.rating / max(game.current.best_rating(), 1)}%"></i>
          </span>
          <b>{format.viewers(aired.rating)}</b>
          <span
            class="served"
            role="img"
            aria-label={aired.dishes.map(dish => dish.label).join(", ")}
          >
            for dish in aired.dishes { <DishPicture dish={dish}/> }
          </span>
          if aired.commission is some(commission) {
            <small class="commission">
              {commission.label}
              if aired.has_rosette() { <Rosette/> }
            </small>
          }
        } else {
          <span class="track"></span>
        }
      </li>
    }
  </ol>
}

pub view Finale() {
  var is_asking = false
  live history = game.current.history
  live total = @history.sum(aired => aired.rating)
  live rosettes = @history.count(aired => aired.has_rosette())
  live honor = Honor.earned_by(@total, @rosettes)
  live best_menu = @history.max_by(aired => aired.rating)?.dishes else []
  live showpiece = @best_menu.max_by(dish => dish.wow) else Dish.pie

  // A task stops with its view, so the question can't wipe a series that another tab has just
  // begun.
  task ask_to_start_over {
    run while @is_asking

    _ = await game.start_over()
    @is_asking = false
  }

  <main id="screen" class="spread" tabindex="-1">
    <Television
      slot={game.current.slot()}
      scene={:reveal(@showpiece, @showpiece.last)}
      subtitle={@honor.last_words}
      served={@best_menu.filter(dish => dish != @showpiece)}
    />
    <section>
      <h2>{@honor.title}</h2>
      <p id="summary">
        "Your {@history.size} episodes drew " <strong>"{format.viewers(@total)} viewers"</strong>
        " in all. You spent {format.pounds(@history.sum(aired => Int(aired.spent)))}, and made "
        "{@history.sum(aired => aired.copies).with_noun("thing", "things")} earlier."
      </p>
      <RatingsChart/>
      <p id="honors" class="note">
        if @honor.next() is some(next) and next != :legend {
          "“{next.title}” takes {format.viewers(next.earned_at)}. "
        }
        "“{Honor.legend.title}” takes {format.viewers(Honor.legend.earned_at)} viewers and {Honor.legend.rosettes} rosettes, and you won {@rosettes.with_noun("rosette", "rosettes")}."
      </p>
      <button class="cue" on.click={@is_asking = true}>"Make another series"</button>
    </section>
  </main>
}
