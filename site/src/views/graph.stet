// The audience graph, which is drawn as far as the broadcast has got.
import ../captions { caption, mood }
import ../format
import ../rules/appeal { appeals }
import ../rules/audience { rating }
import ../rules/broadcast { Broadcast }
import ../rules/slots { Slot }
import ./bars { TappedBar, bar_row, scene_bars }
import ./legend { Legend }

const width = 480.0
const height = 240.0

// The graph shows `seconds` across, and up to `viewers`.
data Scale { seconds: Int, viewers: Int }

fn Scale.x(self, second: Int) -> F64 { width * F64(second) / F64(@seconds) }

fn Scale.y(self, viewers: Int) -> F64 { height - height * F64(viewers) / F64(@viewers) }

// The curve from one second to another, with a point for every few seconds.
fn Scale.points(self, curve: [Size], from: Int, to: Int) -> Text {
  seconds = List.filled_by((to - from).ceil_div(5), at => from + at * 5) + [to]
  seconds.map(second => "{@x(second).to_fixed(1)},{@y(curve[second]).to_fixed(1)}").join(" ")
}

// The outline of what's under that part of the curve.
fn Scale.area(self, curve: [Size], from: Int, to: Int) -> Text {
  "{@x(from)},{height} {@points(curve, from, to)} {@x(to)},{height}"
}

pub view Graph(broadcast: Broadcast, curve: [Size], now: Size) {
  live rundown = broadcast.episode.rundown
  live slot = @rundown.slot
  live scores = appeals(@rundown.scenes, broadcast.stale)
  live peak = curve[..now + 1].max() else 0
  live scale = Scale {
    seconds: @slot.seconds,
    viewers: max(broadcast.opening_audience() * 2, @peak),
  }

  live bars = scene_bars(@rundown.scenes, now, index => caption(@rundown.scenes[index]))
  live row = bar_row("scene", @bars)

  <svg
    class="graph"
    viewBox="-46 -10 540 274"
    role="group"
    aria-label="Audience graph, peaking at {format.viewers(@peak)}"
    tabindex="0"
    on.keydown={@row.move_focus(none, event)}
  >
    <Axes scale={@scale} step={@slot.lead_in / 2}/>
    for index, bar in @bars key index {
      <polygon
        id={@row.id(index)}
        tabindex="-1"
        role="img"
        aria-label={bar.words}
        data-tip={bar.words}
        points={@scale.area(curve, bar.start, bar.end)}
        fill={mood(@rundown.scenes[index], @scores[index]).color}
        on.keydown={@row.move_focus(index, event)}
        on.pointerup={@row.tap(index, event)}
      />
    }
    <polyline class="trace" points={@scale.points(curve, 0, now)}/>
    <NextSlot scale={@scale} slot={@slot} is_crowded={broadcast.commission is not none}>
      if broadcast.target() is some(target) {
        <Race scale={@scale} target={target} average={rating(curve[..now + 1])}/>
      }
    </NextSlot>
    <circle cx={@scale.x(now)} cy={@scale.y(curve[now])} r="5"/>
  </svg>
  <TappedBar row={@row}/>
  <Legend/>
}

// A commission's target, and the average so far. Their labels keep to the far side of each other.
view Race(scale: Scale, target: Int, average: Int) {
  live is_ahead = average >= target

  <Level name="average" scale={scale} label="Average" viewers={average} is_above={@is_ahead}/>
  <Level name="rosette" scale={scale} label="Rosette at" viewers={target} is_above={not @is_ahead}/>
}

// The dashed line at the rating that earns the slot after this one, if there is one. The children
// are drawn over the line and under its label. A commission's lines can be on either side and leave
// no room for words, so in a crowded graph the label keeps to the top, and points down to the line.
view NextSlot(scale: Scale, slot: Slot, is_crowded: Bool, children: view()) {
  if slot.next() is some(next) {
    y = scale.y(next.earned_at)
    <path class="target" d="M0 {y}H{width}"/>
    children()
    if is_crowded {
      <g class="next-slot">
        <path d="M18 4H10V{y}"/>
        <circle cx="10" cy={y} r="3"/>
        <text class="goal" x="22" y="8">"Next slot at {format.viewers(next.earned_at)}"</text>
      </g>
    } else {
      <text class="goal" x="4" y={y - 6.0}>"Target average"</text>
    }
  } else {
    children()
  }
}

view Level(name: Literal, scale: Scale, label: Str, viewers: Int, is_above: Bool) {
  <g class="level {name}">
    <path d="M0 {scale.y(viewers)}H{width}"/>
    <text x={width - 4.0} y={scale.y(viewers) + (if is_above { -5.0 } else { 15.0 })}>
      "{label} {format.viewers(viewers)}"
    </text>
  </g>
}

view Axes(scale: Scale, step: Int) {
  for line in 0..=scale.viewers / step {
    <path class="grid" d="M0 {scale.y(line * step)}H{width}"/>
    <text class="count" x="-6" y={scale.y(line * step) + 4.0}>"{line * step / 1000}k"</text>
  }
  for quarter in 0..=4 {
    <text class="time" x={scale.x(scale.seconds * quarter / 4) - 4.0} y={height + 18.0}>
      {format.clock(scale.seconds * quarter / 4)}
    </text>
  }
}
