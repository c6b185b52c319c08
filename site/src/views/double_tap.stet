// Keeps the second half of a double tap, or a double click, from whatever was behind the dialog
// that the first half closed. It listens to the whole window, so it covers every dialog.
import browser

// A finger doesn't land twice on just the same pixel.
const same_place_pixels = 40.0
const double_tap_ms = 500.0

// The place is on the screen, since the page may move as a phone's keyboard closes. The time is the
// event's own, since a busy page hears of it late.
data Press { x: F64, y: F64, time: F64 }

fn press_of(event: MouseEvent) -> Press {
  Press { x: F64(event.screen_x), y: F64(event.screen_y), time: event.time_stamp }
}

var latest: Press? = none
var last_in_dialog: Press? = none

fn is_dialog_open() -> Bool { document.query_selector("dialog[open]") is not none }

// Whether the latest press repeats the one that closed a dialog.
pub fn is_repeat() -> Bool {
  (some(first), some(second)) = (@last_in_dialog, @latest) else return false
  0.0 <= second.time - first.time <= double_tap_ms
    and (second.x - first.x).hypot(second.y - first.y) <= same_place_pixels
    and not is_dialog_open()
}

fn drop_if_repeat(event: MouseEvent) {
  if not is_repeat() { return }
  event.prevent_default()
  event.stop_propagation()
}

fn hear_press(event: MouseEvent) {
  @latest = press_of(event)
  drop_if_repeat(event)
}

fn hear_click(event: MouseEvent) {
  // A click that a key makes has no count.
  if event.detail == 0 { return }
  if is_dialog_open() { @last_in_dialog = press_of(event) } else { drop_if_repeat(event) }
}

task watch_presses {
  window.on_pointerdown(event => hear_press(event), capture: true)
  window.on_mousedown(event => drop_if_repeat(event), capture: true)
  window.on_click(event => hear_click(event), capture: true)
  await until false
}
