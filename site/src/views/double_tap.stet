// Keeps the second half of a double tap, or a double click, from whatever was behind the dialog
// that the first half closed.
import browser

// A finger doesn't land twice on just the same pixel.
const same_place_pixels = 40.0
const double_tap_ms = 500.0

var latest_press: MouseEvent? = none
var last_click_in_dialog: MouseEvent? = none

fn is_dialog_open() -> Bool { document.query_selector("dialog[open]") is not none }

// Whether the latest press repeats the one that closed a dialog. It goes by the events' own times,
// since a busy page hears of them late.
pub fn is_repeat() -> Bool {
  (some(first), some(second)) = (@last_click_in_dialog, @latest_press) else return false

  // A simulated browser's click has no time, and reading its place would move a test to Chromium.
  if first.time_stamp == 0.0 { return false }
  0.0 <= second.time_stamp - first.time_stamp <= double_tap_ms
    and not is_dialog_open()
    and pixels_between(first, second) <= same_place_pixels
}

// This is on the screen, since the page may move as a phone's keyboard closes.
fn pixels_between(one: MouseEvent, other: MouseEvent) -> F64 {
  (other.screen_x - one.screen_x).hypot(other.screen_y - one.screen_y)
}

fn drop_if_repeat(event: MouseEvent) {
  if not is_repeat() { return }
  event.prevent_default()
  event.stop_propagation()
}

fn hear_press(event: MouseEvent) {
  @latest_press = event
  drop_if_repeat(event)
}

fn hear_click(event: MouseEvent) {
  // A click that a key makes has no count.
  if event.detail == 0 { return }
  if is_dialog_open() { @last_click_in_dialog = event } else { drop_if_repeat(event) }
}

// The page draws this once. It listens to the whole window, so it covers every dialog. It can't
// stop a finger from moving a slider, so a VisitSlider asks `is_repeat` for itself.
pub view DoubleTapGuard() {
  task watch_presses {
    window.on_pointerdown(event => hear_press(event), capture: true)
    window.on_mousedown(event => drop_if_repeat(event), capture: true)
    window.on_click(event => hear_click(event), capture: true)
    await until false
  }
}
