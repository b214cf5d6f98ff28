// Makes one gesture do one job, though a double click or a held key is heard more than once.
//
// The first click on a button often changes what's under the pointer, so the second, its echo,
// could land on anything. That's why it's stopped for the whole page here, and not by each button.
// Stet's own guard isn't enough, since it lets through a second press on the same button, and one
// on the board.
//
// A held key repeats. Stet keeps a repeat from clicking a button again, and the board and the
// shortcuts ask `is_held` of each key that mustn't act twice.
import browser

const double_click_ms = 500.0
const double_click_pixels = 30.0

// The end of the pointer's last click, if that was part of a gesture on a button.
var latest: PointerEvent? = none

// A press is judged as it begins and acted on as it ends, so the answer has to be kept. It's kept
// twice, since no one event will do for both. The page goes by mousedown, because a pointerdown
// never leaves a dialog. The board goes by pointerdown, because a tap sends its mousedown only once
// the finger has lifted, and by then the board has acted.
var is_page_press_echo = false
pub var is_board_press_echo = false

// This goes by the events' own times, since a busy page may hear of a press long after it was made.
fn is_echo(event: PointerEvent) -> Bool {
  click = @latest else return false
  event.time_stamp - click.time_stamp <= double_click_ms
    and (event.client_x - click.client_x).hypot(event.client_y - click.client_y)
      <= double_click_pixels
}

pub fn judge_board_press(event: PointerEvent) { @is_board_press_echo = is_echo(event) }

pub fn judge_page_press(event: PointerEvent) {
  @is_page_press_echo = is_echo(event)

  // Otherwise it would move the focus or a slider, or select a word.
  if @is_page_press_echo { event.prevent_default() }
}

pub fn remember_click(event: PointerEvent) {
  // A click outside a dialog closes it as a button would, and has the dialog as its target.
  target = browser.event_of(event.handle)?.target_element
  is_on_button = target?.closest("button") is not none or target?.local_name == "dialog"
  @latest = if is_on_button or @is_page_press_echo { event } else { none }
}

// An echo's click is stopped before it gets to its target. One that a key makes has a count of 0.
pub fn stop_echoes() {
  window.on_click(
    event => if @is_page_press_echo and event.detail > 0 {
      event.prevent_default()
      event.stop_propagation()
    },
    capture: true,
  )
}

// A held Enter, Space or Escape may have gone down in a dialog, which then gave the focus back to
// the board. A held U would spend a friend's take-back too.
pub fn is_held(event: KeyEvent) -> Bool { event.repeat }
