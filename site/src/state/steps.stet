// The steps that the customer goes through, in any order that he likes.
import ./chair { Pose }
import ./visit

pub table Step | pose: Pose {
  today        | :angled
  style        | :angled
  hair         | :side
  beard        | :angled
  finish       | :front
  card         | :angled
}

pub var current = Step.today

// The first step shows the hair that he came in with, and the others show the cut.
pub fn go_to(step: Step) {
  @current = step
  visit.show(if step == :today { :before_cut } else { :after_cut(0) })
  chair.turn_to(step.pose)
  Window.scroll("step", 0, 0)
}

pub fn Step.next(self) -> Step? { Step.all.get(Int(self) + 1) }
