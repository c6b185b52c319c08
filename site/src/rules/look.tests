import ./kit { Kit }
import ./last_fade { LastFade }
import ./length { Lengths, Notch }
import ./samples { chosen, millimetres }

const shaggy = millimetres(70.0, 35.0, 16.0)
const skin_fade = Cut { lengths: millimetres(45.0, 6.0, 3.0), fade: :mid }

fn side_at(plan: Plan, height: Height, week: Week = 0) -> Length {
  length_at(plan, Spot { area: :sides, height }, :after_cut(week))
}

test "a mid fade climbs through its blades in equal bands" {
  // Its four steps share the heights from 320 to 760.
  plan = Plan(chosen(skin_fade), shaggy, Kit {})
  heights: List<Height> = [0, 320, 430, 540, 595, 650, 760, 1000]
  expect heights.map(height => side_at(plan, height)) == [0, 0, 5, 15, 22, 30, 60, 60]
}

test "a step that no guard can smooth is shown as a line" {
  plan = Plan(chosen(skin_fade), shaggy, Kit { missing: [:half, :one, :one_and_a_half] })
  expect side_at(plan, 759) == 5 and side_at(plan, 760) == 60
}

test "a shaved spot grows back with the rest" {
  plan = Plan(chosen(skin_fade), shaggy, Kit {})
  expect side_at(plan, 0, week: 4) == 120
  expect length_at(plan, Spot { area: :beard, is_shaved: true }, :after_cut(0)) == 0
  expect length_at(plan, Spot { area: :beard, is_shaved: true }, :after_cut(4)) == 80
}

test "hair never gets shorter on the way up an area" (
  cut: Cut,
  today: Lengths,
  kit: Kit,
  last_fade: LastFade?,
  area: Area,
) {
  plan = Plan(chosen(cut), today, kit, last_fade: last_fade)
  var below = 0
  for height in 0..=full_height by 25 {
    length = length_at(plan, Spot { area, height }, :after_cut(0))
    expect length >= below
    below = length
  }
}

// Otherwise he'd come back after his wait, and find that today's cut had made it longer.
test "a top that's long enough is cut just as it will be once the sides have grown" (
  cut: Cut,
  sides: Notch,
) {
  grown = millimetres(150.0, 150.0, 150.0)
  (now, later) =
    (Plan(chosen(cut), Lengths { ..grown, sides }, Kit {}), Plan(chosen(cut), grown, Kit {}))
  for height in 0..=full_height by 25 {
    spot = Spot { area: :top, height }
    expect length_at(now, spot, :after_cut(0)) == length_at(later, spot, :after_cut(0))
  }
}

const faded = millimetres(40.0, 10.0, 10.0)
const mid_from_skin = LastFade { height: :mid, edge: 0 }

test "a last fade rises evenly from its edge to the sides" {
  plan = Plan(chosen(skin_fade), faded, Kit {}, last_fade: mid_from_skin)
  heights: List<Height> = [0, 320, 430, 540, 650, 760, 1000]
  expect heights.map(height => length_at(plan, Spot { area: :sides, height }, :before_cut))
    == [0, 0, 25, 50, 75, 100, 100]
}

test "skin that a last fade left bare is still bare after a buzz cut, and grows from there" {
  buzz = Cut { lengths: millimetres(6.0, 4.5, 10.0) }
  plan = Plan(chosen(buzz), faded, Kit {}, last_fade: mid_from_skin)
  heights: List<Height> = [0, 430, 540, 1000]
  expect heights.map(height => side_at(plan, height)) == [0, 25, 45, 45]
  expect heights.map(height => side_at(plan, height, week: 2)) == [60, 85, 105, 105]
}

test "after the cut, each spot has the shorter of today's hair and the cut, and grows from there" (
  cut: Cut,
  today: Lengths,
  kit: Kit,
  last_fade: LastFade,
  week: Week,
) {
  (plan, unfaded) =
    (Plan(chosen(cut), today, kit, last_fade: last_fade), Plan(chosen(cut), today, kit))
  for height in 0..=full_height by 25 {
    there = length_at(plan, Spot { area: :sides, height }, :before_cut)
    expect side_at(plan, height, week: week) == min(there, side_at(unfaded, height)) + 30 * week
  }
}
