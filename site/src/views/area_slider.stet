import ../rules/length { Area }
import ../state/chair { Pose }
import ../state/language { spoken }
import ../state/visit
import ../words/advice
import ../words/names
import ./controls { LengthSlider }

// Chooses the length of one area of the cut, and turns the head to `pose` to show it.
pub view AreaSlider(area: Area, pose: Pose) {
  <LengthSlider
    label={spoken(names.area_name(area))}
    notch={visit.wanted.lengths.notch(area)}
    available={visit.today.notch(area)}
    on.slide={
      visit.set_length(area, value)
      chair.turn_to(pose)
    }
  >
    if advice.shortfall(visit.todays_plan, area) is some(reason) {
      <span class="caution">{spoken(reason)}</span>
    } else {
      {spoken(names.rule_of_thumb(visit.wanted.lengths.at(area)))}
    }
  </LengthSlider>
}
