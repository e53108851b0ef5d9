// The control room, from which the producer watches the episode go out.
import icons { Icon }
import ../art/street { Street }
import ../art/television { Television }
import ../band
import ../captions { caption }
import ../format
import ../game
import ../patter { patter }
import ../rules/audience { close_up_seconds, is_close_up, max_close_ups, rating }
import ../rules/broadcast { Broadcast }
import ../rules/course { Scene }
import ../rules/rundown { dishes_served, start_of }
import ./graph { Graph }

const fast_forward = 3.0

// How many seconds of television go by in a real one. Every scene stays long enough to be read, and
// none for long enough to bore the player too.
fn playback_rate(scene: Scene) -> F64 {
  length = F64(scene.seconds())
  length / (length / 18.0).clamp(2.5, 5.0)
}

pub view Gallery(broadcast: Broadcast, is_covered: Bool) {
  // After a reload, the broadcast picks up at its latest close-up.
  var elapsed = F64(broadcast.close_ups.last() else 0)
  var is_paused = false
  var is_fast = false
  live rundown = broadcast.episode.rundown
  live second: Size = @elapsed.floor().to_int_clamped(0, @rundown.slot.seconds)
  live index = @rundown.index_at(@second)
  live scene = @rundown.scenes[@index]
  live curve = broadcast.audience()

  task cue_the_band {
    restart on @index

    band.play_in(@scene)
  }

  task play {
    run while not @is_paused and not is_covered

    var last_frame = await Window.next_frame()
    while @second < @rundown.slot.seconds {
      now = await Window.next_frame()

      // A hidden tab gets no frames, and shouldn't miss the program.
      real_seconds = min(now - last_frame, 250.0) / 1000.0
      last_frame = now
      @elapsed += real_seconds * playback_rate(@scene) * (if @is_fast { fast_forward } else { 1.0 })
    }

    game.wrap()
  }

  <main id="screen" class="gallery" tabindex="-1">
    <section class="floor" class.paused={@is_paused} aria-label="The program">
      <Television
        slot={@rundown.slot}
        scene={@scene}
        subtitle={patter(@scene, @second - start_of(@rundown.scenes, @index), broadcast.sponsor)}
        second={@second}
        served={dishes_served(@rundown.scenes[..@index])}
        is_close_up={is_close_up(broadcast.close_ups, @second)}
      />
      <div class="transport">
        // A button that's `disabled` would lose the focus.
        <button
          class="cue"
          aria-label="Close-up"
          aria-describedby="close-ups"
          aria-disabled={not broadcast.can_close_up(@second)}
          on.click={game.call_close_up(@second)}
        >
          <Icon name={icons.zoom_in}/>
          "Close-up"
          <small id="close-ups">"{max_close_ups - broadcast.close_ups.size} left"</small>
        </button>
        <button on.click={@is_paused = not @is_paused}>
          if @is_paused {
            <Icon name={icons.play}/> "Play"
          } else {
            <Icon name={icons.pause}/> "Pause"
          }
        </button>
        <button aria-pressed={@is_fast} on.click={@is_fast = not @is_fast}>
          <Icon name={icons.fast_forward}/>"Fast"
        </button>
        <button on.click={game.wrap()}><Icon name={icons.skip_forward}/>"To the end"</button>
      </div>
      <p class="hint">
        "A close-up doubles the effect of the next {close_up_seconds} seconds, good or bad. Save them for the best bits."
      </p>
    </section>
    <section class="monitor" aria-label="Audience">
      <dl class="meters">
        <div><dt>"Watching"</dt><dd id="watching">{format.viewers(@curve[@second])}</dd></div>
        <div>
          <dt>"Average"</dt><dd id="average">{format.viewers(rating(@curve[..@second + 1]))}</dd>
        </div>
        <div>
          <dt>"Off air in"</dt>
          <dd id="remaining">{format.clock(@rundown.slot.seconds - @second)}</dd>
        </div>
      </dl>
      <Graph broadcast={broadcast} curve={@curve} now={@second}/>
      <ComingUp scenes={@rundown.scenes[@index..min(@index + 4, @rundown.scenes.size)]}/>
    </section>
    <div class="outside">
      <Street viewers={@curve[@second]} opening_audience={broadcast.opening_audience()}/>
    </div>
  </main>
}

view ComingUp(scenes: [Scene]) {
  <ol class="cues" aria-label="Now and next">
    for at, scene in scenes key at {
      <li>
        <span>{caption(scene)}</span>
        if scene is :cook(_, step, _) { <b>{"★".repeat(step.stars)}</b> }
        {format.clock(scene.seconds())}
      </li>
    }
  </ol>
}
