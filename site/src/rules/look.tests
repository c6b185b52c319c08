import ./kit { Kit }
import ./length { Lengths, Notch }
import ./samples { millimetres }

const shaggy = millimetres(70.0, 35.0, 16.0)
const skin_fade = Cut { lengths: millimetres(45.0, 6.0, 3.0), fade: :mid }

fn side_at(plan: Plan, height: Height, week: Week = 0) -> Length {
  length_at(plan, Spot { area: :sides, height }, :after_cut(week))
}

test "a mid fade climbs through its blades in equal bands" {
  // Its four steps share the heights from 320 to 760.
  plan = Plan(skin_fade, shaggy, Kit {})
  heights: List<Height> = [0, 320, 430, 540, 595, 650, 760, 1000]
  expect heights.map(height => side_at(plan, height)) == [0, 0, 5, 15, 22, 30, 60, 60]
}

test "a step that no guard can smooth is shown as a line" {
  plan = Plan(skin_fade, shaggy, Kit { missing: [:half, :one, :one_and_a_half] })
  expect side_at(plan, 759) == 5 and side_at(plan, 760) == 60
}

test "a shaved spot grows back with the rest" {
  plan = Plan(skin_fade, shaggy, Kit {})
  expect side_at(plan, 0, week: 4) == 120
  expect length_at(plan, Spot { area: :beard, is_shaved: true }, :after_cut(0)) == 0
  expect length_at(plan, Spot { area: :beard, is_shaved: true }, :after_cut(4)) == 80
}

test "hair never gets shorter on the way up an area" (
  cut: Cut,
  today: Lengths,
  kit: Kit,
  area: Area,
) {
  plan = Plan(cut, today, kit)
  var below = 0
  for height in 0..=full_height by 25 {
    length = length_at(plan, Spot { area, height }, :after_cut(0))
    expect length >= below
    below = length
  }
}

// Otherwise he'd come back after his wait, and find that today's cut had made it longer.
test "a top that's long enough is cut just as it will be once the sides have grown" (
  cut: Cut,
  sides: Notch,
) {
  grown = millimetres(150.0, 150.0, 150.0)
  (now, later) = (Plan(cut, Lengths { ..grown, sides }, Kit {}), Plan(cut, grown, Kit {}))
  for height in 0..=full_height by 25 {
    spot = Spot { area: :top, height }
    expect length_at(now, spot, :after_cut(0)) == length_at(later, spot, :after_cut(0))
  }
}
