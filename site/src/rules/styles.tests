import ./blend { leaves_line }
import ./kit { Kit }
import ./length { length_of }
import ./plan { Plan }
import ./samples { chosen, millimetres }

const long = millimetres(150.0, 150.0, 150.0)

test "every style is on the scale, and blends smoothly with a full kit" {
  style = each(Haircut.all)
  plan = Plan(chosen(style.applied_to(Cut { lengths: long })), long, Kit {})
  expect F64(plan.top.length) == style.top * 10.0 and F64(plan.sides.length) == style.sides * 10.0
  expect F64(length_of(plan.cut.fade_start)) == style.start * 10.0
  expect plan.fade.is_empty() == (style.fade == :off)
  for passes in [plan.fade_passes(), plan.crown_passes()] {
    for i in 1..passes.size {
      expect not leaves_line(passes[i - 1].length, passes[i].length)
    }
  }
}
