import ../rules/cut { BeardShape, Cut }
import ../state/chair
import ../state/language { either, spoken }
import ../state/visit
import ../words/advice
import ../words/names
import ./area_slider { AreaSlider }
import ./controls { Choices }
import ./sketches { BeardSketch }

fn set_left_alone(is_left: Bool) {
  if is_left { visit.leave_beard() } else { visit.set_length(:beard, visit.wanted.lengths.beard) }
  chair.turn_to(:angled)
}

pub view BeardStep() {
  <hgroup>
    <h2>{either("And the beard?", "Peki ya sakal?")}</h2>
    <p>{either("Slide to 0 for a clean shave.", "Sinekkaydı tıraş için 0'a getirin.")}</p>
  </hgroup>
  <AreaSlider area={:beard} pose={:angled}/>
  <label>
    <input
      type="checkbox"
      checked={not visit.has_chosen_beard}
      on.change={set_left_alone(checked)}
    />
    {either("Don't shorten my beard", "Sakalım kısaltılmasın")}
  </label>
  if visit.wanted.lengths.beard > 0 {
    <Choices
      name="beard-shape"
      legend={either("Shape", "Şekil")}
      items={BeardShape.all}
      chosen={visit.wanted.beard_shape}
      on.choose={
        visit.restyle(Cut { ..visit.wanted, beard_shape: value })
        chair.turn_to(:angled)
      }
    >
      view face(shape) {
        <BeardSketch shape={shape}/>
        {spoken(names.beard_shape_name(shape))}
      }
    </Choices>
  }
  if advice.shape_shortfall(visit.todays_plan) is some(reason) {
    <p class="caution">{spoken(reason)}</p>
  }
  if advice.full_beard_hint(visit.todays_plan) is some(hint) {
    <small class="muted">{spoken(hint)}</small>
  }
}
