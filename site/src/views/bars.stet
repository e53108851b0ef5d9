// The keys for a row of bars in a chart, so that each bar's tooltip can be read without a mouse.
// Tab stops at the row, and the arrows go along it. Tab can't stop at a bar, since it may scroll
// the page, and that hides a tooltip.
import widgets/list_keys

// `name` is unique on the page.
pub data Bars { name: HtmlName, count: Size }

pub fn Bars.id(self, index: Size) -> HtmlName { "{@name}-{index}" }

// `from` is the bar that has the focus, or none if the row has it.
pub fn Bars.move_focus(self, from: Size?, event: KeyEvent) {
  // The row hears its bars' keys too. Alt and an arrow is the browser's Back or Forward.
  if not event.target_is_self or event.alt or event.meta { return }
  move = list_keys.move_for(event.key, :row) else return
  event.prevent_default()
  if list_keys.item_after(move, from, @count, :stop, _ => true) is some(to) {
    Window.focus(@id(to))
  }
}
