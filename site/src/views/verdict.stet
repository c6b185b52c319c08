import icons { Icon }
import ../rules/growth { weeks_for_cut }
import ../state/language { spoken }
import ../state/visit
import ../words/advice

pub view Verdict() {
  live must_wait = weeks_for_cut(visit.todays_plan) > 0

  <p class="verdict" class.must-wait={@must_wait} role="status">
    <Icon name={if @must_wait { icons.hourglass } else { icons.circle_check }}/>
    {spoken(advice.verdict(visit.todays_plan))}
  </p>
}
