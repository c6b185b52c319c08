// The steps that the customer goes through, in any order that he likes once he has given
// today's hair.
import ./chair { Pose }
import ./visit

pub table Step | pose: Pose {
  today        | :angled
  style        | :angled
  hair         | :side
  beard        | :angled
  finish       | :front
  card         | :angled
}

var opened = Step.today

pub live current: Step = if visit.is_today_given { @opened } else { :today }

// Otherwise the first slider that he moved would take him back to the step that he had open.
task return_to_today {
  run while @current != @opened

  go_to(:today)
}

// The first step shows the hair that he came in with, and the others show the cut.
pub fn go_to(step: Step) {
  @opened = step
  visit.show(if step == :today { :before_cut } else { :after_cut(0) })
  chair.turn_to(step.pose)
  Window.scroll("step", 0, 0)
}

// Going on from the first step gives today's hair, even if he hasn't moved its sliders.
pub fn go_on(next: Step) {
  if @current == :today { visit.give_today() }
  go_to(next)

  // The card has no Next for the focus to stay on.
  if next == :card { Window.focus("save-picture") }
}

pub fn Step.next(self) -> Step? { Step.all.get(Int(self) + 1) }
