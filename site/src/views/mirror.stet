// The turning head, in a barber's mirror.
import browser
import icons { Icon }
import extra/gestures
import ../head/studio { Frame }
import ../state/chair
import ../state/easel
import ../state/language { either }
import ../state/visit

const picture_size = 1000
const degrees_a_pixel = 0.6
const degrees_a_key = 15.0

pub view Mirror() {
  var pointers = gestures.Pointers.new()

  <div class="mirror">
    <div
      class="glass"
      role="slider"
      tabindex="0"
      aria-label={either("Turn the head", "Başı çevirin")}
      aria-valuemin="0"
      aria-valuemax="359"
      aria-valuenow={chair.angle.round().floor_mod(360.0)}
      on.pointerdown={if event.button == 0 { @pointers.press(event) }}
      on.pointermove={
        if @pointers.move(event) is some(motion) { chair.push(motion.dx * degrees_a_pixel) }
      }
      on.pointerup={@pointers.lift(event)}
      on.pointercancel={@pointers.cancel(event)}
      on.keydown.left.prevent={chair.push(-degrees_a_key)}
      on.keydown.right.prevent={chair.push(degrees_a_key)}
    >
      <canvas
        id="head"
        width={picture_size}
        height={picture_size}
        aria-hidden="true"
        on.mount={await keep_painted(element)}
      ></canvas>
    </div>
    if easel.is_unavailable { <p class="no-picture">{why_no_head()}</p> }
    <TurnButtons/>
  </div>
}

fn why_no_head() -> Text {
  if easel.has_webgl {
    return either(
      "The head can't be drawn just now. The lengths and the card still work.",
      "Baş şu anda çizilemiyor. Ölçüler ve kart yine de çalışır.",
    )
  }

  either(
    "This browser can't draw the head, as it has no WebGL. The lengths and the card still work.",
    "Bu tarayıcıda WebGL olmadığı için baş çizilemiyor. Ölçüler ve kart yine de çalışır.",
  )
}

view TurnButtons() {
  <div class="turns">
    <button on.click={chair.turn_to(:front)}>{either("Front", "Ön")}</button>
    <button on.click={chair.turn_to(:side)}>{either("Side", "Yan")}</button>
    <button on.click={chair.turn_to(:back)}>{either("Back", "Arka")}</button>
    <button
      aria-label={either("Keep turning", "Sürekli döndür")}
      aria-pressed={chair.is_spinning}
      on.click={chair.toggle_spinning()}
    >
      <Icon name={if chair.is_spinning { icons.pause } else { icons.rotate_cw }}/>
    </button>
  </div>
}

// Paints at most once a frame, however fast a slider moves, and not at all while nothing changes.
fn keep_painted(canvas: HTMLCanvasElement) {
  if not easel.has_webgl { return }
  pen = canvas.get_context("2d") else return
  loop {
    _ = await Window.next_frame()
    (sitting, angle, detail) = (visit.sitting, chair.angle, easel.mirror_detail)
    mishaps = easel.mishaps
    pen.clear_rect(0, 0, picture_size, picture_size)
    easel.paint(sitting, detail, angle, pen, Frame { size: picture_size })
    await until visit.sitting != sitting
      or chair.angle != angle
      or easel.mirror_detail != detail
      or easel.mishaps != mishaps
  }
}
