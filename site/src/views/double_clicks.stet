// Keeps the second half of a double click on a button, anywhere on the page, from taking the focus
// off the kiln or throwing a stick.
//
// Each of those has its own way to tell a double click. The browser counts the clicks in a row at a
// mousedown, which is the event that moves the focus, so `keep_focus` goes by that count. But a
// throw begins earlier, at a pointerdown, which has no count, and two quick presses that are both
// on the kiln mustn't be taken for a double click. So `is_second_half` measures for itself.
import browser

// Two presses that are this close, in time and in pixels, are a double click or tap.
const double_click_time = 500ms
const double_click_distance = 24.0

data Click { x: F64, y: F64, time: MonotonicTime }

var last_click_elsewhere: Click? = none

// A dialog keeps its clicks from the page around it, so they're heard on their way in.
task hear_clicks {
  document.on_pointerup(event => note_click(event), capture: true)
  document.on_mousedown(event => keep_focus(event), capture: true)
}

// Once a click has given the kiln the focus, the rest of a double click doesn't take it away.
fn keep_focus(event: MouseEvent) {
  if event.detail > 1 and document.active_element?.id == "kiln" { event.prevent_default() }
}

fn note_click(event: browser.PointerEvent) {
  if event.target?.as<Element>()?.id == "kiln" { return }
  @last_click_elsewhere = Click { x: event.client_x, y: event.client_y, time: Clock.monotonic() }
}

// The first half of a double click may close a dialog, so that the second lands on the kiln.
pub fn is_second_half(event: PointerEvent) -> Bool {
  first = @last_click_elsewhere else return false
  distance = (event.client_x - first.x).hypot(event.client_y - first.y)
  Clock.monotonic() - first.time < double_click_time and distance < double_click_distance
}
