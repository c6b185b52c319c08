// A slider that changes the visit, and that a finger can scroll from. The browser's own moves as
// soon as it's touched, so this holds that back until the touch is a tap or a sideways drag.
//
// If a drag then turns into a scroll, the whole visit is put back as it was. Sliding back wouldn't
// do, since a slide may also give his hair, end an estimate or choose a beard. Nothing outside the
// visit is put back.
import browser
import ../state/visit { Snapshot }
import ./double_tap

// A tap may wander by this many pixels.
const slack = 8.0

// A stray touch is one that can't be meant for the slider: it stops the page gliding, is a second
// finger, or repeats the tap that closed a dialog.
type Gesture = tap | drag | scroll | stray

fn Gesture.may_slide(self) -> Bool { self is :tap | :drag }

// Its places are on the screen, which stays still while the page scrolls or zooms.
data Finger {
  start: (F64, F64),
  last_y: F64,
  // The furthest that it has been from its start, each way.
  across: F64 = 0.0,
  upright: F64 = 0.0,
  gesture: Gesture,
  // Where the browser would have put the slider.
  held_back: Int? = none,
  // The visit as it was before this finger first moved the slider, if it has.
  before: Snapshot? = none,
}

// A drag may yet turn into a scroll, but a scroll or a stray touch stays one.
fn Finger.move_to(edit self, touch: Touch) {
  @last_y = touch.screen_y
  @across = max(@across, (touch.screen_x - @start.0).abs())
  @upright = max(@upright, (touch.screen_y - @start.1).abs())
  if not @gesture.may_slide() or max(@across, @upright) <= slack { return }
  @gesture = if @across > @upright { :drag } else { :scroll }
}

var is_scrolling = false

task watch_scrolling {
  window.on_scroll(_ => @is_scrolling = true, capture: true)
  window.on_scrollend(_ => @is_scrolling = false, capture: true)
  await until false
}

pub view VisitSlider(place: Int, on.slide: Int, ...input) {
  var finger: Finger? = none

  fn land(event: TouchEvent) {
    touch = event.changed_touches.first() else return

    // A browser won't let the page cancel a touch that stops it gliding.
    stops_glide = @is_scrolling and not event.cancelable
    is_stray = stops_glide or event.target_touches.size > 1 or double_tap.is_repeat()
    @finger = Finger {
      start: (touch.screen_x, touch.screen_y),
      last_y: touch.screen_y,
      gesture: if is_stray { :stray } else { :tap },
    }
  }

  fn follow(event: TouchEvent, slider: HTMLElement) {
    touch = event.changed_touches.first() else return
    if edit @finger is some(down) {
      rise = down.last_y - touch.screen_y
      down.move_to(touch)

      // A drag is about to get a newer place from the browser, and the others need none.
      if down.gesture != :tap { down.held_back = none }

      // Once the browser has taken a touch for a drag, it won't scroll.
      if down.gesture == :scroll and down.before is some(before) {
        visit.put_back(before)
        if slider.closest(".scroller") is some(step) { step.scroll_by(0, rise) }
      }
    }
  }

  fn lift(event: TouchEvent, slider: HTMLElement) {
    if not event.target_touches.is_empty() { return }

    // A flick may turn into a drag only as it lifts. `follow` then forgets the place that was held
    // back, but no newer one will come, so it's read first.
    held_back = @finger?.held_back
    follow(event, slider)
    lifted = @finger.take() else return
    if lifted.gesture.may_slide() and held_back is some(wanted) { on.slide(wanted) }
  }

  fn slide(wanted: Int) {
    if edit @finger is some(down) {
      if down.gesture != :drag {
        down.held_back = wanted
        return
      }

      if down.before is none { down.before = visit.snapshot() }
    }

    on.slide(wanted)
  }

  // These are touch events, since a pointer's stop when the browser starts to scroll.
  fn listen(slider: HTMLElement) {
    slider.on_touchstart(event => land(event), passive: false)
    slider.on_touchmove(event => follow(event, slider), passive: true)
    slider.on_touchend(event => lift(event, slider), passive: true)
    slider.on_touchcancel(_ => @finger = none, passive: true)
  }

  <input ... type="range" value={place} on.mount={listen(element)} on.input={slide(value)}/>
}
