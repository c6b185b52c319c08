// The top, the sides, the fade and the neckline.
import ../rules/cut { Cut, Fade, FadeStart, Neckline, Styling, last_fade_start }
import ../rules/length { length_of }
import ../state/chair { Pose }
import ../state/language { either, spoken }
import ../state/visit
import ../words/advice
import ../words/names
import ./area_slider { AreaSlider }
import ./blends { Blends }
import ./controls { Choices }
import ./sketches { FadeSketch, NecklineSketch }

const fade_starts = List.filled_by(last_fade_start + 1, notch => FadeStart(notch))

fn choose(changed: Cut, pose: Pose) {
  visit.restyle(changed)
  chair.turn_to(pose)
}

pub view HairStep() {
  <h2 class="sr-only">{either("Hair", "Saç")}</h2>
  <AreaSlider area={:top} pose={:angled}/>
  <Choices
    name="styling"
    legend={either("Combed", "Tarama")}
    items={Styling.all}
    chosen={visit.wanted.styling}
    on.choose={choose(Cut { ..visit.wanted, styling: value }, :angled)}
  >
    view face(styling) { {spoken(names.styling_name(styling))} }
  </Choices>
  <AreaSlider area={:sides} pose={:side}/>
  <FadeChoices/>
  if advice.edge_shortfall(visit.todays_plan) is some(reason) {
    <p class="caution">{spoken(reason)}</p>
  }
  <Blends/>
  <Choices
    name="neckline"
    legend={either("Neckline", "Ense")}
    items={Neckline.all}
    chosen={visit.wanted.neckline}
    on.choose={choose(Cut { ..visit.wanted, neckline: value }, :back)}
  >
    view face(neckline) {
      <NecklineSketch neckline={neckline}/>
      {spoken(names.neckline_name(neckline))}
    }
  </Choices>
  if visit.todays_plan.fade.first() is some(shortest) and not shortest.is_guard() {
    <small class="muted">
      {either(
        "With a fade this close, the neckline will hardly show.",
        "Bu kadar kısa bir geçişte ense çizgisi pek belli olmaz.",
      )}
    </small>
  }
}

view FadeChoices() {
  <Choices
    name="fade"
    legend={either("Fade height", "Geçiş (fade) yüksekliği")}
    items={Fade.all}
    chosen={visit.wanted.fade}
    on.choose={choose(Cut { ..visit.wanted, fade: value }, :side)}
  >
    view face(fade) {
      <FadeSketch fade={fade}/>
      {spoken(names.fade_name(fade))}
    }
  </Choices>
  if visit.wanted.fade != :off {
    <Choices
      name="fade-start"
      legend={either("Fade down to", "Geçişin en kısa yeri")}
      items={fade_starts}
      chosen={visit.wanted.fade_start}
      on.choose={choose(Cut { ..visit.wanted, fade_start: value }, :side)}
    >
      view face(notch) {
        if notch == 0 {
          {either("Skin", "Ustura")}
        } else {
          {spoken(names.millimetres(length_of(notch)))}
        }
      }
    </Choices>
  }
}
