// The desk along the bottom of the planner, which shows the running order against the slot.
import icons { Icon }
import ../art/plates { DishPicture }
import ../captions { caption, mood }
import ../format
import ../game
import ../rules/appeal { appeals }
import ../rules/course { Scene, titles_seconds }
import ../rules/dishes { Dish }
import ../rules/rundown { dishes_served, wrapped_up }
import ./bars { TappedBar, bar_row, scene_bars }
import ./legend { Legend }

pub view Desk() {
  <section class="desk" aria-label="Running order">
    <RunningOrder/>
    <div class="controls">
      <Checks/>
      <Legend/>
      <button
        id="go"
        class="cue"
        disabled={game.all_checks.any(it => it.status == :failing)}
        on.click={game.go_on_air()}
      >
        "Pay {format.pounds(game.draft.bill.total())} and go on air"
      </button>
    </div>
  </section>
}

view Checks() {
  <dl class="checks">
    for it in game.all_checks {
      <div class={it.status.name}>
        <dt>
          match it.status {
            :good => <Icon name={icons.circle_check}/>
            :doubtful => <Icon name={icons.circle_alert}/>
            :failing => <Icon name={icons.circle_x}/>
          }
          {it.title}
        </dt>
        <dd>{it.verdict}</dd>
      </div>
    }
  </dl>
}

// The dish that begins with this scene, if any.
fn begun(scenes: [Scene], index: Size) -> Dish? {
  dish = scenes[index].dish()
  if index > 0 and dish != scenes[index - 1].dish() { dish } else { none }
}

fn describe(scenes: [Scene], index: Size) -> Text {
  opening = if begun(scenes, index) is some(dish) { "{dish.label} begins. " } else { "" }
  "{opening}{caption(scenes[index])}, {format.clock(scenes[index].seconds())}"
}

// A bar's width is its scene's length, and its height is how good the scene is to watch.
view RunningOrder() {
  live slot = game.draft.slot
  live scenes = wrapped_up(game.draft.scenes, @slot)
  live scores = appeals(@scenes, game.current.stale())
  live seconds = @scenes.sum(scene => scene.seconds())
  live total = F64(@seconds)
  live bars = scene_bars(@scenes, @seconds, index => describe(@scenes, index))
  live row = bar_row("order", @bars)

  <div class="order">
    <DishNames scenes={@scenes} total={@total}/>
    <ol id="order" tabindex="0" aria-label="Scenes" on.keydown={@row.move_focus(none, event)}>
      for index, bar in @bars key index {
        scene = @scenes[index]
        <li
          id={@row.id(index)}
          tabindex="-1"
          class.waiting={scene.is_waiting()}
          class.begins={begun(@scenes, index) is not none}
          data-tip={bar.words}
          style.width="{100.0 * F64(scene.seconds()) / @total}%"
          style.height="{min(22 + @scores[index] * 3 / 10, 100)}%"
          style.background-color={mood(scene, @scores[index]).color}
          on.keydown={@row.move_focus(index, event)}
          on.pointerup={@row.tap(index, event)}
        >
          <span class="sr-only">{bar.words}</span>
        </li>
      }
    </ol>
    <TappedBar row={@row}/>
    <p class="slot" style.width="{100.0 * F64(@slot.seconds) / @total}%">
      "Your slot, {format.clock(@slot.seconds)}"
    </p>
  </div>
}

// Each dish is named above its own bars, which also say where it begins for those who can't see.
view DishNames(scenes: [Scene], total: F64) {
  <p class="names" aria-hidden="true">
    <i style.width="{100.0 * F64(titles_seconds) / total}%"></i>
    for dish in dishes_served(scenes) {
      seconds = scenes.filter(scene => scene.dish() == dish).sum(scene => scene.seconds())
      <span style.width="{100.0 * F64(seconds) / total}%">
        <DishPicture dish={dish}/><b>{dish.label}</b>
      </span>
    }
  </p>
}
