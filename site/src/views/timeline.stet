// Moves the mirror through time, from before the cut to some weeks after it.
import ../rules/length { Area }
import ../rules/look { Spot, Week, When, last_week, length_at }
import ../state/easel
import ../state/language { either, spoken }
import ../state/visit
import ../words/advice
import ../words/names
import ./visit_slider { VisitSlider }

// The slider's first place is before the cut, and the others are weeks.
const before_place = -1

fn place_of(when: When) -> Int {
  if when == :before_cut { before_place } else { when.weeks() }
}

fn when_at(place: Int) -> When {
  if Week.of(place) is some(week) { :after_cut(week) } else { :before_cut }
}

fn caption(when: When) -> Text {
  match when {
    :before_cut => either("Today, before the cut", "Bugün, kesimden önce")
    :after_cut(0) => either("Today, after the cut", "Bugün, kesimden sonra")
    :after_cut(week) => {
      wait = advice.weeks(week)
      either("Grown out for {wait.en}", "Kesimden {wait.tr} sonra")
    }
  }
}

table tick_label(place: Int) -> Text {
  -1   => either("Before", "Önce")
  0    => either("Cut", "Kesim")
  else => either("{place} wk", "{place} hf")
}

pub view Timeline() {
  <div class="timeline">
    <div class="readout">
      <h2>{caption(visit.when)}</h2>
      <dl>
        for area in Area.all {
          <div>
            <dt>{spoken(names.short_area_name(area))}</dt>
            <dd>
              {spoken(names.millimetres(length_at(visit.todays_plan, Spot { area }, visit.when)))}
            </dd>
          </div>
        }
      </dl>
    </div>
    <VisitSlider
      class="weeks"
      min={before_place}
      max={last_week}
      aria-label={either("Weeks of growth", "Uzama haftası")}
      aria-valuetext={caption(visit.when)}
      place={place_of(visit.when)}
      disabled={not visit.is_today_given}
      on.slide={
        easel.hurry()
        visit.show(when_at(value))
      }
    />
    <div class="ticks" class.closed={not visit.is_today_given} aria-hidden="true">
      for place in before_place..=last_week {
        <span
          role="presentation"
          class.current={place == place_of(visit.when)}
          on.click={if visit.is_today_given { visit.show(when_at(place)) }}
        >
          {tick_label(place)}
        </span>
      }
    </div>
  </div>
}
