// How a row of bars in a chart is read without a mouse, by the keys or by a finger. Tab stops at
// the row, and the arrows go along it. Tab can't stop at a bar, since it may scroll the page, and
// that hides a tooltip.
import widgets/floating
import widgets/list_keys
import ../rules/course { Scene }

// `name` is unique on the page, and `spans` has the seconds at which each bar starts and ends.
pub data Bars { name: HtmlName, spans: List<(Int, Int)> }

// A bar for each scene, up to this second.
pub fn Bars.for_scenes(name: HtmlName, scenes: [Scene], until: Int) -> Bars {
  var spans = List<(Int, Int)>(), start = 0
  for scene in scenes {
    if start < until { spans.push((start, min(start + scene.seconds(), until))) }
    start += scene.seconds()
  }

  Bars { name, spans }
}

pub fn Bars.id(self, index: Size) -> HtmlName { "{@name}-{index}" }

// `from` is the bar that has the focus, or none if the row has it.
pub fn Bars.move_focus(self, from: Size?, event: KeyEvent) {
  // The row hears its bars' keys too. Alt and an arrow is the browser's Back or Forward.
  if not event.target_is_self or event.alt or event.meta { return }
  move = list_keys.move_for(event.key, :row) else return
  event.prevent_default()
  if list_keys.item_after(move, from, @spans.size, :stop, _ => true) is some(to) {
    Window.focus(@id(to))
  }
}

// Which bar was tapped, given a `pointerup` on the one at `index`. A swipe has no such event. The
// browser may give a thin bar's tap to a wider neighbor, so this goes by where the finger was.
pub fn Bars.tapped(self, index: Size, event: PointerEvent) -> Size? {
  if not event.touch and not event.pen { return none }
  (from, to) = @spans[index]
  second = F64(from) + F64(to - from) * event.x / event.width
  @spans.find_where(((start, end)) => F64(start) <= second < F64(end)) else index
}

// The tooltip of a bar that's been tapped, which widgets/tooltips doesn't show. A tap on the words
// puts them away only once it's over, so that it can't press a button that they cover.
pub view TappedBar(bar: HtmlName, words: Str, side: floating.Side = :bottom, on.leave) {
  task leave_at_a_press {
    await Window.wait_for_press_outside("#tapped-bar")
    await on.leave()
  }

  task leave_at_a_scroll_or_a_key {
    await Window.wait_for(["scroll", "keydown"])
    await on.leave()
  }

  <div role="presentation" style.display="contents" on.click={on.leave()}>
    <floating.Panel
      id="tapped-bar"
      anchor={:element("#{bar}")}
      placement={floating.Placement { side, align: :center }}
      stops_clicks={false}
    >
      <span role="tooltip">{words}</span>
    </floating.Panel>
  </div>
}
