// How long the hair is at each spot on the head. Every picture takes its lengths from here.
import ./blend { leaves_line }
import ./cut { Cut, Height, full_height }
import ./growth { wants_larger_shape, weekly_growth, weeks_for_cut }
import ./kit { Blade }
import ./length { Area, Length, length_of }
import ./plan { Plan }

pub const last_week = 8
pub type Week = Int where 0 <= it <= last_week

// Week 0 is today, as he leaves the chair.
pub type When = before_cut | after_cut(Week)

pub fn When.weeks(self) -> Week {
  match self {
    :before_cut => 0
    :after_cut(week) => week
  }
}

// On the sides, `height` runs from the nape to where the top begins. On the top, it runs across the
// rim that's blended into the sides. `is_shaved` is for a spot outside the neckline or the beard
// that he asks for, and `is_bare` for one outside the beard that he has today.
pub data Spot {
  area: Area,
  height: Height = full_height,
  is_shaved: Bool = false,
  is_bare: Bool = false,
}

spec fn shortest_in(plan: Plan, area: Area) -> Int {
  match area {
    :top => min(plan.top.length, plan.rim.length)
    :sides => plan.fade.first()?.length else plan.sides.length
    :beard => plan.beard.length
  }
}

// The closest that he has asked for anywhere in an area, counting its blend.
spec fn closest_asked(cut: Cut, area: Area) -> Int {
  match area {
    :top => min(cut.lengths.at(:top), cut.lengths.at(:sides))
    :sides if cut.fade != :off => min(cut.lengths.at(:sides), length_of(cut.fade_start))
    else => cut.lengths.at(area)
  }
}

// The hair that he has at a spot today. A last fade rises evenly from its edge to the sides.
spec fn hair_today(plan: Plan, spot: Spot) -> Int {
  if spot.area == :beard and spot.is_bare { return 0 }
  full = plan.today.at(spot.area)
  last = plan.last_fade else return full
  (edge, foot, head) = (length_of(last.edge), last.height.foot, last.height.head)
  if spot.area != :sides or spot.height >= head { return full }
  if spot.height <= foot { return edge }
  (edge * (head - spot.height) + full * (spot.height - foot)) / (head - foot)
}

pub fn length_at(plan: Plan, spot: Spot, when: When) -> Length {
  // Nothing is shown longer than the hair that's there today, and what it has had time to grow.
  claim result <= plan.today.at(spot.area) + when.weeks() * weekly_growth(spot.area)
  claim result <= hair_today(plan, spot) + when.weeks() * weekly_growth(spot.area)
  claim if when == :before_cut { result == hair_today(plan, spot) }

  // Not even a blend takes hair closer than he asked.
  claim spot.is_shaved or result >= min(closest_asked(plan.cut, spot.area), hair_today(plan, spot))

  // Away from the blends and the edges, it's the length that the plan gives, unless it's bare.
  claim if when is :after_cut(week) and spot.height == full_height and not spot.is_shaved {
    result - week * weekly_growth(spot.area)
      == if spot.area == :beard and spot.is_bare { 0 } else { plan.pass(spot.area).length }
  }

  // A blend is never drawn closer than its shortest pass, unless the hair there is already, or
  // longer than the area that it leads to.
  claim if when is :after_cut(week) and not spot.is_shaved {
    min(shortest_in(plan, spot.area), hair_today(plan, spot))
      <= result - week * weekly_growth(spot.area)
      <= plan.pass(spot.area).length
  }

  // A fade is drawn at the height that was chosen.
  claim if when == :after_cut(0) and spot.area == :sides and not spot.is_shaved {
    (if spot.height <= plan.cut.fade.foot {
      result == min(shortest_in(plan, :sides), hair_today(plan, spot))
    })
      and (if spot.height >= plan.cut.fade.head {
        result == min(plan.sides.length, hair_today(plan, spot))
      })
  }

  uncut = uncut_length(plan, spot)
  match when {
    :before_cut => uncut
    :after_cut(week) => min(uncut, fresh_length(plan, spot)) + week * weekly_growth(spot.area)
  }
}

fn uncut_length(plan: Plan, spot: Spot) -> Length {
  if spot.area == :beard and spot.is_bare { return 0 }
  if spot.area != :sides { return plan.today.at(spot.area) }
  sides = plan.today.at(:sides)
  last = plan.last_fade else return sides
  (edge, foot, head) = (length_of(last.edge), last.height.foot, last.height.head)
  edge + (sides - edge) * (spot.height.clamp(foot, head) - foot) / (head - foot)
}

// What the cut would leave at a spot that had the whole of its area's length.
fn fresh_length(plan: Plan, spot: Spot) -> Length {
  if spot.is_shaved { return 0 }
  match spot.area {
    :top => crown_length(plan, spot.height)
    :sides => fade_length(plan, spot.height)
    :beard => plan.beard.length
  }
}

fn crown_length(plan: Plan, height: Height) -> Length {
  // A top that's shorter than the rim has nothing to blend.
  if plan.top.length <= plan.rim.length { return plan.top.length }
  along_blend(plan.rim.length, plan.crown, plan.top.length, height)
}

fn fade_length(plan: Plan, height: Height) -> Length {
  fade = plan.cut.fade
  if plan.fade.is_empty() or height >= fade.head { return plan.sides.length }
  if height <= fade.foot { return plan.fade[0].length }
  progress = (height - fade.foot) * full_height / (fade.head - fade.foot)
  along_blend(plan.fade[0].length, plan.fade[1..], plan.sides.length, progress)
}

// Gives each step of a blend an equal band. A step that the kit can't smooth is shown as a line.
fn along_blend(low: Length, blades: [Blade], high: Length, progress: Height) -> Length {
  proved require low <= high and every blade in blades { low <= blade.length <= high }
  claim low <= result <= high
  claim if progress == full_height { result == high }

  if progress == full_height { return high }
  position = progress * (blades.size + 1)
  (band, within) = (position / full_height, position % full_height)
  below = if band == 0 { low } else { blades[band - 1].length }
  above = if band == blades.size { high } else { blades[band].length }
  if leaves_line(below, above) { return below }
  (below * (full_height - within) + above * within) / full_height
}

// He's never told that his wait is over while some of the beard that his card orders is still
// short. Only a Full beard with no chosen length orders nothing.
pub proof fn ordered_beard_is_there_after_wait(plan: Plan, spot: Spot, week: Week) {
  require plan.has_chosen_beard or plan.cut.beard_shape != :full
  require week >= weeks_for_cut(plan)
  require spot.area == :beard and not spot.is_shaved
  require not spot.is_bare or wants_larger_shape(plan)
  claim length_at(plan, spot, :after_cut(week)) >= plan.cut.lengths.at(:beard)
}
