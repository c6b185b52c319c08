// A gallery of cuts, each drawn with the hair that the customer has today.
import browser
import ../head/portrait { Sitting }
import ../head/studio { Frame }
import ../rules/growth { weeks_for_cut }
import ../rules/styles { Haircut }
import ../state/easel
import ../state/language { either, spoken }
import ../state/visit
import ../words/advice
import ../words/names

const thumbnail_size = 300
const thumbnail_angle = 52.0

pub view StyleStep() {
  <hgroup>
    <h2>{either("Pick a cut to start from", "Bir model seçerek başlayın")}</h2>
    <p>
      {either(
        "Each is drawn with the hair that you have today. You can adjust it next.",
        "Hepsi bugünkü saçınızla çizildi. Sonraki adımda değiştirebilirsiniz.",
      )}
    </p>
  </hgroup>
  <div class="gallery">
    for style in Haircut.all { <StyleButton style={style}/> }
  </div>
}

view StyleButton(style: Haircut) {
  live styled = style.applied_to(visit.wanted)
  live plan = visit.plan_if_restyled(@styled)
  live wait = weeks_for_cut(@plan)
  live sitting = Sitting { plan: @plan, when: :after_cut(0), appearance: visit.looks }

  fn keep_painted(canvas: HTMLCanvasElement) {
    await until not easel.is_unavailable
    pen = canvas.get_context("2d") else return
    loop {
      // Each takes a frame of its own, so that the page doesn't freeze while they're all painted.
      for _ in 0..=Int(style) { _ = await Window.next_frame() }
      (painted, mishaps) = (@sitting, easel.mishaps)
      pen.clear_rect(0, 0, thumbnail_size, thumbnail_size)
      easel.paint(painted, :rough, thumbnail_angle, pen, Frame { size: thumbnail_size })
      await until @sitting != painted or easel.mishaps != mishaps
    }
  }

  <button class="plain" aria-pressed={@styled == visit.wanted} on.click={visit.restyle(@styled)}>
    <canvas
      width={thumbnail_size}
      height={thumbnail_size}
      aria-hidden="true"
      on.mount={await keep_painted(element)}
    ></canvas>
    <b>{spoken(names.haircut_name(style))}</b>
    if @wait > 0 {
      " "
      <small>"+{spoken(advice.weeks(@wait))}"</small>
    }
  </button>
}
