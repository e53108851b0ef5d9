// The audience graph, which is drawn as far as the broadcast has got.
import ../captions { caption, mood }
import ../format
import ../rules/appeal { appeals }
import ../rules/audience { rating }
import ../rules/series { Broadcast }
import ./bars { Bars, TappedBar }
import ./desk { Legend }

const width = 480.0
const height = 240.0

// The graph shows `seconds` across, and up to `viewers`.
data Scale { seconds: Int, viewers: Int }

fn Scale.x(self, second: Int) -> F64 { width * F64(second) / F64(@seconds) }

fn Scale.y(self, viewers: Int) -> F64 { height - height * F64(viewers) / F64(@viewers) }

// The curve from one second to another, with a point for every few seconds.
fn Scale.points(self, curve: [Size], from: Int, to: Int) -> Text {
  seconds = List.filled_by((to - from).ceil_div(5), at => from + at * 5) + [to]
  seconds.map(second => "{@x(second).to_fixed(1)},{@y(curve[second]).to_fixed(1)}").join(" ")
}

pub view Graph(broadcast: Broadcast, curve: [Size], now: Size) {
  var tapped: Size? = none
  live rundown = broadcast.episode.rundown
  live slot = @rundown.slot
  live scores = appeals(@rundown.scenes, broadcast.stale)
  live peak = curve[..now + 1].max() else 0
  live scale = Scale {
    seconds: @slot.seconds,
    viewers: max(broadcast.opening_audience() * 2, @peak),
  }

  live bars = Bars.for_scenes("scene", @rundown.scenes, now)

  <svg
    class="graph"
    viewBox="-46 -10 540 274"
    role="group"
    aria-label="Audience graph, peaking at {format.viewers(@peak)}"
    tabindex="0"
    on.keydown={@bars.move_focus(none, event)}
  >
    <Axes scale={@scale} step={@slot.lead_in / 2}/>
    for index, (start, end) in @bars.spans key index {
      scene = @rundown.scenes[index]
      <polygon
        id={@bars.id(index)}
        tabindex="-1"
        role="img"
        aria-label={caption(scene)}
        data-tip={caption(scene)}
        points="{@scale.x(start)},{height} {@scale.points(curve, start, end)} {@scale.x(end)},{height}"
        fill={mood(scene, @scores[index]).color}
        on.keydown={@bars.move_focus(index, event)}
        on.pointerup={@tapped = @bars.tapped(index, event)}
      />
    }
    <polyline class="trace" points={@scale.points(curve, 0, now)}/>
    if @slot.next() is some(next) {
      <path class="target" d="M0 {@scale.y(next.earned_at)}H{width}"/>
      if broadcast.commission is none {
        <text class="goal" x="4" y={@scale.y(next.earned_at) - 6.0}>"Target average"</text>
      }
    }
    if broadcast.target() is some(target) {
      <Race scale={@scale} target={target} average={rating(curve[..now + 1])}/>
      if @slot.next() is some(next) { <NextSlot scale={@scale} viewers={next.earned_at}/> }
    }
    <circle cx={@scale.x(now)} cy={@scale.y(curve[now])} r="5"/>
  </svg>
  if @tapped is some(index) and @rundown.scenes.get(index) is some(scene) {
    <TappedBar bar={@bars.id(index)} words={caption(scene)} on.leave={@tapped = none}/>
  }
  <Legend/>
}

// A commission's target, and the average so far. Their labels keep to the far side of each other.
view Race(scale: Scale, target: Int, average: Int) {
  live is_ahead = average >= target

  <Level name="average" scale={scale} label="Average" viewers={average} is_above={@is_ahead}/>
  <Level name="rosette" scale={scale} label="Rosette at" viewers={target} is_above={not @is_ahead}/>
}

// The rosette's line and the average's can be on either side of the next slot's, and leave no room
// for words. So its label keeps to the top of the graph, and points down to it.
view NextSlot(scale: Scale, viewers: Int) {
  <g class="next-slot">
    <path d="M18 4H10V{scale.y(viewers)}"/>
    <circle cx="10" cy={scale.y(viewers)} r="3"/>
    <text class="goal" x="22" y="8">"Next slot at {format.viewers(viewers)}"</text>
  </g>
}

view Level(name: Literal, scale: Scale, label: Str, viewers: Int, is_above: Bool) {
  <g class="level {name}">
    <path d="M0 {scale.y(viewers)}H{width}"/>
    <text x={width - 4.0} y={scale.y(viewers) + (if is_above { -5.0 } else { 15.0 })}>
      "{label} {format.viewers(viewers)}"
    </text>
  </g>
}

view Axes(scale: Scale, step: Int) {
  for line in 0..=scale.viewers / step {
    <path class="grid" d="M0 {scale.y(line * step)}H{width}"/>
    <text class="count" x="-6" y={scale.y(line * step) + 4.0}>"{line * step / 1000}k"</text>
  }
  for quarter in 0..=4 {
    <text class="time" x={scale.x(scale.seconds * quarter / 4) - 4.0} y={height + 18.0}>
      {format.clock(scale.seconds * quarter / 4)}
    </text>
  }
}
