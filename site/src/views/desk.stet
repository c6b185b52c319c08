// The steps' tabs, the step that's open, and the verdict, which is always in sight.
import icons { Icon }
import widgets/tabs
import ../state/language { either }
import ../state/steps { Step }
import ../state/visit
import ../words/names
import ./beard_step { BeardStep }
import ./card_step { CardStep }
import ./finish_step { FinishStep }
import ./hair_step { HairStep }
import ./style_step { StyleStep }
import ./today_step { TodayStep }
import ./verdict { Verdict }

table step_name(step: Step) -> Text {
  :today  => either("Today", "Bugün")
  :style  => either("Style", "Model")
  :hair   => either("Hair", "Saç")
  :beard  => either("Beard", "Sakal")
  :finish => either("Finish", "Bakım")
  :card   => either("Card", "Kart")
}

fn request_for_hair() -> Text {
  card_date = visit.estimated_from else return either(
    "Today's hair comes first. Set it, or press Next if it's right.",
    "Önce bugünkü saçınızı girin. Ölçüler doğruysa İleri'ye basın.",
  )

  date = names.date_name(card_date)
  either(
    "Estimated from your card of {date.en}, assuming you've had that cut. "
      + "If you haven't, change the lengths. Check them, and give your beard.",
    "{date.tr} tarihli karta göre, o kesimi yaptırdığınız varsayılarak tahmin edildi. "
      + "Yaptırmadıysanız ölçüleri değiştirin. Ölçüleri kontrol edip sakalınızı girin.",
  )
}

pub view Desk() {
  live closed_steps: List<Int> = if visit.is_today_given {
    []
  } else {
    Step.all[1..].map(step => Int(step))
  }

  <div class="desk">
    <tabs.Tabs
      id="steps"
      class="steps"
      aria-label={either("Steps", "Adımlar")}
      items={Step.all}
      selected={steps.current}
      disabled={@closed_steps}
      on.select={steps.go_to(value)}
    >
      view label(step) { {step_name(step)} }
    </tabs.Tabs>
    <div id="step" class="scroller">
      <tabs.Panel id="steps" class="step">
        match steps.current {
          :today => <TodayStep/>
          :style => <StyleStep/>
          :hair => <HairStep/>
          :beard => <BeardStep/>
          :finish => <FinishStep/>
          :card => if visit.todays_card is some(card) { <CardStep card={card}/> }
        }
      </tabs.Panel>
    </div>
    <footer>
      if not visit.is_today_given {
        <p role="status">{request_for_hair()}</p>
      } else if visit.has_seen_cut {
        <Verdict/>
      } else {
        <p>
          {either(
            "Then choose a cut, and get a card for your barber.",
            "Sonra kesimi seçin, berberiniz için kartınızı alın.",
          )}
        </p>
      }
      if steps.current.next() is some(next) {
        <button class="primary" on.click={steps.go_on(next)}>
          {either("Next", "İleri")}
          <Icon name={icons.arrow_right}/>
        </button>
      }
    </footer>
  </div>
}
