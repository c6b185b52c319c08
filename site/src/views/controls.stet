// The controls that the steps share.
import ../rules/length { Notch, last_notch, length_of }
import ../state/easel
import ../state/language { spoken }
import ../words/names
import ./visit_slider { VisitSlider }

// The track is hatched beyond `available`, where there isn't the hair yet.
pub view LengthSlider(
  label: Str,
  notch: Notch,
  available: Notch = last_notch,
  on.slide: Notch,
  children: view(),
) {
  live figure = spoken(names.millimetres(length_of(notch)))

  <div class="length">
    <div class="heading" aria-hidden="true"><span>{label}</span><strong>{@figure}</strong></div>
    <VisitSlider
      min="0"
      max={last_notch}
      aria-label={label}
      aria-valuetext={@figure}
      style.--filled={F64(min(notch, available)) / F64(last_notch)}
      style.--available={F64(available) / F64(last_notch)}
      class.has-limit={available < last_notch}
      place={notch}
      on.slide={
        easel.hurry()
        on.slide(Notch(value))
      }
    />
    <p class="hint">children()</p>
  </div>
}

// A row of radio buttons, each of which is drawn by `face`.
pub view Choices<T: Equal + Owned + Copy>(
  name: HtmlName,
  legend: Str,
  items: [T],
  chosen: T,
  on.choose: T,
  face: view(T),
) {
  <fieldset>
    <legend>{legend}</legend>
    <div class="choices">
      for i, item in items key i {
        <label>
          <input type="radio" name={name} checked={item == chosen} on.change={on.choose(item)}/>
          face(item)
        </label>
      }
    </div>
  </fieldset>
}

pub view Swatch(hex: Int, name: Str) {
  <span
    class="swatch"
    title={name}
    style.background-color="rgb({hex >> 16} {(hex >> 8) & 255} {hex & 255})"
  ></span>
  <span class="sr-only">{name}</span>
}
