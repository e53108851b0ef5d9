// How a row of bars in a chart is read without a mouse, by the keys or by a finger. Tab stops at
// the row, and the arrows go along it. Tab can't stop at a bar, since it may scroll the page, and
// that hides a tooltip.
import widgets/floating
import widgets/list_keys
import ../rules/course { Scene }

// A bar stands for the seconds from `start` to `end`. Its `words` say what it is.
pub data Bar { start: Int, end: Int, words: Text }

// A bar for each scene that has begun by this second. `words_for` is given the scene's index.
pub fn scene_bars(scenes: [Scene], until: Int, words_for: fn(Size) -> Text) -> List<Bar> {
  var bars = List<Bar>(), start = 0
  for index, scene in scenes {
    if start >= until { break }
    bars.push(Bar { start, end: min(start + scene.seconds(), until), words: words_for(index) })
    start += scene.seconds()
  }

  bars
}

// What every chart's row knows and does. The charts draw their bars with different tags, so each
// passes its own keys and taps on to this. `name` is unique on the page.
pub helper bar_row(name: HtmlName, bars: [Bar]) {
  pub var tapped: Size? = none

  pub fn id(index: Size) -> HtmlName { "{name}-{index}" }

  // This is none for a bar that has since gone.
  pub fn words(index: Size) -> Text? { bars.get(index)?.words }

  // `from` is the bar that has the focus, or none if the row has it.
  pub fn move_focus(from: Size?, event: KeyEvent) {
    // The row hears its bars' keys too. Alt and an arrow is the browser's Back or Forward.
    if not event.target_is_self or event.alt or event.meta { return }
    move = list_keys.move_for(event.key, :row) else return
    event.prevent_default()
    if list_keys.item_after(move, from, bars.size, :stop, _ => true) is some(to) {
      Window.focus(id(to))
    }
  }

  // Takes a `pointerup` on the bar at `index`. A swipe has no such event.
  pub fn tap(index: Size, event: PointerEvent) {
    @tapped = if event.touch or event.pen { under_finger(bars, index, event) } else { none }
  }

  pub fn put_words_away() { @tapped = none }
}

// The browser may give a thin bar's tap to a wider neighbor, so this goes by where the finger was.
fn under_finger(bars: [Bar], hit: Size, event: PointerEvent) -> Size {
  second = F64(bars[hit].start) + F64(bars[hit].end - bars[hit].start) * event.x / event.width
  bars.find_where(bar => F64(bar.start) <= second < F64(bar.end)) else hit
}

// Shows the words of whichever bar in the row has been tapped.
pub view TappedBar(row: bar_row, side: floating.Side = :bottom) {
  if row.tapped is some(index) and row.words(index) is some(words) {
    <Tip bar={row.id(index)} words={words} side={side} on.leave={row.put_words_away()}/>
  }
}

// A tooltip for a finger, which widgets/tooltips ignores. A tap on the words puts them away only
// once it's over, so that it can't press a button that they cover.
view Tip(bar: HtmlName, words: Str, side: floating.Side, on.leave) {
  task leave_at_a_press {
    await Window.wait_for_press_outside("#tapped-bar")
    await on.leave()
  }

  task leave_at_a_scroll_or_a_key {
    await Window.wait_for(["scroll", "keydown"])
    await on.leave()
  }

  <div role="presentation" style.display="contents" on.click={on.leave()}>
    <floating.Panel
      id="tapped-bar"
      anchor={:element("#{bar}")}
      placement={floating.Placement { side, align: :center }}
      stops_clicks={false}
    >
      <span role="tooltip">{words}</span>
    </floating.Panel>
  </div>
}
