// Makes one press of a double click or a double tap on a button. The first click often changes
// what's under the pointer, so the second, its echo, could land on anything. That's why it's
// stopped for the whole page here, and not by each button. Stet's own guard isn't enough, since it
// lets through a second press on the same button, and one on the board.
import browser

const double_click_ms = 500.0
const double_click_pixels = 30.0

// The end of the pointer's last click, if that was part of a gesture on a button.
var latest: PointerEvent? = none

// A control that acts on pointer events, and not on clicks, has to ask this of each press. It goes
// by the events' own times, since a busy page may hear of a press long after it was made.
pub fn is_echo(event: PointerEvent) -> Bool {
  click = @latest else return false
  event.time_stamp - click.time_stamp <= double_click_ms
    and (event.client_x - click.client_x).hypot(event.client_y - click.client_y)
      <= double_click_pixels
}

var is_in_echo = false

// These two take mouse events, which a tap sends too, since a pointerdown never leaves a dialog.
pub fn press(event: PointerEvent) {
  @is_in_echo = is_echo(event)

  // Otherwise it would move the focus or a slider, or select a word.
  if @is_in_echo { event.prevent_default() }
}

pub fn release(event: PointerEvent) {
  // A click outside a dialog closes it as a button would, and has the dialog as its target.
  target = browser.event_of(event.handle)?.target_element
  is_on_button = target?.closest("button") is not none or target?.local_name == "dialog"
  @latest = if is_on_button or @is_in_echo { event } else { none }
}

// An echo's click is stopped before it gets to its target. One that a key makes has a count of 0.
pub fn stop_echoes() {
  window.on_click(
    event => if @is_in_echo and event.detail > 0 {
      event.prevent_default()
      event.stop_propagation()
    },
    capture: true,
  )
}
