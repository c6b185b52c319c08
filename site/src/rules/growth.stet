// How fast hair grows, and how long someone has to wait for it.
import ./cut { BeardShape, Cut }
import ./last_fade { LastFade }
import ./length { Area, Length, Lengths, length_of }
import ./plan { Plan }

// These are averages: about 13 mm a month on the head, and 9 mm on the face.
pub table weekly_growth(area: Area) -> Length {
  :top or :sides => 30
  :beard         => 20
}

// Whether the area will be as long as is wanted, once it has been left to grow for some weeks.
spec fn is_ready(today: Lengths, wanted: Lengths, area: Area, weeks: Int) -> Bool {
  today.at(area) + weeks * weekly_growth(area) >= wanted.at(area)
}

pub fn weeks_for_area(today: Lengths, wanted: Lengths, area: Area) -> Int {
  claim result >= 0 and is_ready(today, wanted, area, result)
  claim result == 0 or not is_ready(today, wanted, area, result - 1)

  weeks_to_grow(today.at(area), wanted.at(area), area)
}

fn weeks_to_grow(from: Length, to: Length, area: Area) -> Int {
  max(0, to - from).ceil_div(weekly_growth(area))
}

// The length that the last fade's edge has to have for this cut. A fade that's at least as high
// cuts the old one away, but above a lower one, or with none, the edge becomes part of the sides.
pub fn needed_at_edge(last: LastFade, cut: Cut) -> Length {
  sides = cut.lengths.at(:sides)
  if cut.fade.is_lower_than(last.height) { sides } else { min(length_of(cut.fade_start), sides) }
}

// Whether the edge, if he has one, will be long enough once it has grown for some weeks.
pub spec fn is_edge_ready(plan: Plan, weeks: Int) -> Bool {
  last = plan.last_fade else return true
  grown = length_of(last.edge) + weeks * weekly_growth(:sides)
  grown >= plan.cut.lengths.at(:sides)
    or (plan.cut.fade.head >= last.height.head and grown >= length_of(plan.cut.fade_start))
}

pub fn weeks_for_edge(plan: Plan) -> Int {
  claim result >= 0 and is_edge_ready(plan, result)
  claim result == 0 or not is_edge_ready(plan, result - 1)

  last = plan.last_fade else return 0
  weeks_to_grow(length_of(last.edge), needed_at_edge(last, plan.cut), :sides)
}

type FacePart = cheeks | jaw | chin | lip

spec fn covers(shape: BeardShape, part: FacePart) -> Bool {
  match part {
    :cheeks => shape == :full
    :jaw => shape is :full | :lined
    :chin => shape != :moustache
    :lip => true
  }
}

// Whether each part of the face that's bare today, and that he wants a beard on, will have grown it
// after some weeks. With no chosen length it has to reach today's, but a Full beard is then left as
// it is, and has nothing to reach.
pub spec fn is_shape_ready(plan: Plan, weeks: Int) -> Bool {
  (not plan.has_chosen_beard and plan.cut.beard_shape == :full) or every part: FacePart {
    if covers(plan.cut.beard_shape, part) and not covers(plan.shape_today, part) {
      weeks * weekly_growth(:beard) >= plan.cut.lengths.at(:beard)
    }
  }
}

pub fn wants_larger_shape(plan: Plan) -> Bool {
  plan.cut.beard_shape.is_larger_than(plan.shape_today)
}

pub fn weeks_for_shape(plan: Plan) -> Int {
  claim result >= 0 and is_shape_ready(plan, result)
  claim result == 0 or not is_shape_ready(plan, result - 1)

  if plan.leaves_beard_as_it_is() or not wants_larger_shape(plan) { return 0 }
  weeks_to_grow(0, plan.cut.lengths.at(:beard), :beard)
}

spec fn is_all_ready(plan: Plan, weeks: Int) -> Bool {
  is_edge_ready(plan, weeks)
    and is_shape_ready(plan, weeks)
    and every area: Area { is_ready(plan.today, plan.cut.lengths, area, weeks) }
}

// The wait for the whole cut, which is 0 if it can be had today.
pub fn weeks_for_cut(plan: Plan) -> Int {
  // Nobody comes back too early, and nobody is kept waiting for a week too long.
  claim result >= 0 and is_all_ready(plan, result)
  claim result == 0 or not is_all_ready(plan, result - 1)

  // Nobody is promised a cut that he hasn't the hair for, or turned away from one that he has.
  claim (result == 0)
    == (is_edge_ready(plan, 0)
      and is_shape_ready(plan, 0)
      and every area: Area { plan.cut.lengths.at(area) <= plan.today.at(area) })

  (today, wanted) = (plan.today, plan.cut.lengths)
  on_sides = max(weeks_for_area(today, wanted, :sides), weeks_for_edge(plan))
  on_head = max(weeks_for_area(today, wanted, :top), on_sides)
  on_face = max(weeks_for_area(today, wanted, :beard), weeks_for_shape(plan))
  max(on_head, on_face)
}

// A man whose beard is Full today never waits for a shape, and so gets no caution about one.
pub proof fn full_beard_has_every_shape(plan: Plan) {
  require plan.shape_today == :full
  claim weeks_for_shape(plan) == 0 and is_shape_ready(plan, 0)
}
