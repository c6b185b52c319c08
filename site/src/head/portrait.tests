import ../rules/cut { BeardShape, Cut, Fade, Neckline }
import ../rules/growth { weeks_for_cut }
import ../rules/kit { Kit }
import ../rules/last_fade { LastFade }
import ../rules/length { Area, Lengths, last_notch, length_of }
import ../rules/look { Week }
import ../rules/samples { chosen, millimetres }
import ./appearance { Texture }
import ./geometry { bearing }
import ./regions { site_at }
import ./sculpture

const shaggy = millimetres(100.0, 40.0, 25.0)

fn fresh(cut: Cut, today: Lengths = shaggy) -> Sitting {
  Sitting { plan: Plan(chosen(cut), today, Kit {}), when: :after_cut(0), appearance: Appearance {} }
}

// Lays a tape measure along the hair as it's drawn.
fn measure(root: Root, sitting: Sitting) -> F64 {
  knots = hair_at(root, sitting)
  var length = 0.0
  for i in 1..knots.size { length += (knots[i].at - knots[i - 1].at).length() }
  length
}

fn longest_in(dummy: Mannequin, area: Area, sitting: Sitting) -> F64 {
  var longest = 0.0
  for root in dummy.roots {
    if root.site.area == area { longest = max(longest, measure(root, sitting)) }
  }

  longest
}

// A root on the skin that's nearest to a point, with the luck to be as long as any.
fn root_near(target: Point) -> Root {
  var at = target
  for _ in 0..4 {
    skin = bearing(at, sculpture.head)
    at -= skin.normal * skin.distance
  }

  Root { site: site_at(at, bearing(at, sculpture.head).normal), luck: point(0.5, 0.5, 1.0) }
}

fn has_hair(at: Point, cut: Cut) -> Bool { measure(root_near(at), fresh(cut)) > 0.0 }

// How far a place is inside the outline that the Beard step gives a shape.
fn inside(site: Site, beard_shape: BeardShape) -> F64 {
  site.margin(Cut { lengths: shaggy, beard_shape })
}

// The millimetres of hair that he says he has at a place.
fn there_today(site: Site, today: Lengths, last_fade: LastFade?) -> F64 {
  full = F64(today.at(site.area)) / 10.0
  last = last_fade else return full
  if site.area != :sides { return full }
  share = F64(site.height - last.height.foot) / F64(last.height.head - last.height.foot)
  min(full, mix(F64(length_of(last.edge)) / 10.0, full, share.clamp(0.0, 1.0)))
}

test "no hair is drawn longer than today's and its growth" (
  cut: Cut,
  today: Lengths,
  last_fade: LastFade?,
  kit: Kit,
  when: When,
  appearance: Appearance,
  places: [(i8, i8, i8); 8],
) {
  sitting = Sitting { plan: Plan(chosen(cut), today, kit, last_fade: last_fade), when, appearance }
  for (x, y, z) in places {
    root = root_near(point(F64(x), F64(y), F64(z)))
    grown = when.weeks() * if root.site.area == :beard { 2 } else { 3 }
    expect measure(root, sitting) <= there_today(root.site, today, last_fade) + F64(grown) + 1e-6
  }
}

// A neckline trims only the hair that's rooted below the ears.
test "above the ears, hair of every length is drawn as long as was worked out" (
  cut: Cut,
  kit: Kit,
  when: When,
  appearance: Appearance,
  place: (i8, u8, i8),
) {
  root = root_near(point(F64(place.0), F64(place.1) / 2.0, F64(place.2)))
  if root.site.at.y < 0.0 { return }
  for notch in 0..=last_notch {
    lengths = Lengths { top: notch, sides: notch, beard: notch }
    plan = Plan(chosen(Cut { ..cut, lengths }), lengths, kit)
    worked_out = F64(length_at(plan, root.site.spot(false), when)) / 10.0
    expect measure(root, Sitting { plan, when, appearance }).is_near(worked_out, 1e-6)
  }
}

// Short hair shows mostly as the colour of the skin under it.
test "no skin is shaded darker than today's hair and its growth would make it" (
  cut: Cut,
  today: Lengths,
  last_fade: LastFade?,
  kit: Kit,
  when: When,
  places: [(i8, i8, i8); 8],
) {
  sitting = Sitting {
    plan: Plan(chosen(cut), today, kit, last_fade: last_fade),
    when,
    appearance: Appearance {},
  }

  for (x, y, z) in places {
    site = root_near(point(F64(x), F64(y), F64(z))).site
    grown = when.weeks() * if site.area == :beard { 2 } else { 3 }
    longest = there_today(site, today, last_fade) + F64(grown)
    expect coverage(site, sitting) <= hidden_by(longest) + 1e-6
  }
}

test "the cut that's chosen makes no difference to the hair before it" (cut: Cut) {
  before = Sitting { ..fresh(cut), when: :before_cut }
  uncut = Sitting { ..fresh(Cut { lengths: shaggy }), when: :before_cut }
  for at in [point(0.0, -60.0, -70.0), point(55.0, -72.0, 25.0), point(0.0, 100.0, 50.0)] {
    expect hair_at(root_near(at), before) == hair_at(root_near(at), uncut)
  }
}

test "the longest hair in each area is as long as the plan says" {
  dummy = Mannequin()
  plan = Plan(chosen(Cut { lengths: millimetres(120.0, 13.0, 6.0), fade: :mid }), shaggy, Kit {})
  for texture in Texture.all {
    sitting = Sitting { plan, when: :after_cut(0), appearance: Appearance { texture } }
    expect longest_in(dummy, :top, sitting).is_near(100.0, 0.1)
    expect longest_in(dummy, :sides, sitting).is_near(13.0, 0.1)
    expect longest_in(dummy, :beard, sitting).is_near(6.0, 0.1)
  }
}

test "the longest sides on the scale are drawn at their full length" {
  longest = millimetres(150.0, 150.0, 150.0)
  sitting = fresh(Cut { lengths: longest }, today: longest)
  expect longest_in(Mannequin(), :sides, sitting).is_near(150.0, 0.1)
}

test "a higher fade bares more of the scalp" {
  dummy = Mannequin()
  bare = Fade.all.map(fade => {
    sitting = fresh(Cut { lengths: millimetres(40.0, 6.0, 3.0), fade })
    dummy.roots.count(root => hair_at(root, sitting).is_empty())
  })

  for i in 1..bare.size { expect bare[i - 1] + 300 < bare[i] }
}

test "each shape of beard keeps the hair that its name says" {
  (upper_cheek, jaw) = (point(53.0, -50.0, 56.0), point(55.0, -72.0, 25.0))
  (chin, lip) = (point(0.0, -100.0, 88.0), point(12.0, -56.0, 90.0))
  kept = BeardShape.all.map(beard_shape => {
    [upper_cheek, jaw, chin, lip].map(at => has_hair(at, Cut { lengths: shaggy, beard_shape }))
  })

  expect kept[0] == [true, true, true, true]
  expect kept[1] == [false, true, true, true]
  expect kept[2] == [false, false, true, true]
  expect kept[3] == [false, false, false, true]
}

test "a square neckline keeps the corners that a round one loses" {
  (corner, low) = (point(37.0, -66.0, -56.0), point(0.0, -80.0, -70.0))
  kept = Neckline.all.map(neckline => [corner, low].map(at => has_hair(at, Cut {
    lengths: shaggy,
    neckline,
  })))

  expect kept == [[true, true], [true, false], [false, false]]
}

test "hair grows on the scalp and the jaw, and not on the forehead, the nose or the lips" {
  up = point(0.0, 1.0, 0.0)
  expect site_at(point(0.0, 112.0, 0.0), up).area == :top
  expect site_at(point(0.0, 0.0, -96.0), up).area == :sides
  expect site_at(point(0.0, -100.0, 88.0), up).area == :beard
  for bare in [point(0.0, 45.0, 88.0), point(0.0, -33.0, 112.0), point(0.0, -70.0, 94.0)] {
    expect site_at(bare, up).density == 0.0
  }
}

fn with_shape(shape_today: BeardShape, cut: Cut, when: When, today: Lengths = shaggy) -> Sitting {
  Sitting {
    plan: Plan(chosen(cut), today, Kit {}, shape_today: shape_today),
    when,
    appearance: Appearance {},
  }
}

test "today's shape has the outline that it has in the Beard step, and a cut to it changes nothing" {
  (dummy, shape) = (Mannequin(), each(BeardShape.full, :lined, :goatee, :moustache))
  cut = Cut { lengths: shaggy, beard_shape: shape }
  for sitting in [
    with_shape(shape, Cut { lengths: shaggy }, :before_cut),
    with_shape(shape, cut, :after_cut(0)),
    with_shape(shape, Cut { lengths: shaggy }, :after_cut(0)),
  ] {
    for root in dummy.roots {
      if root.site.area == :beard { expect hair_at(root, sitting) == hair_at(root, fresh(cut)) }
    }

    for site in dummy.sites {
      if site.area == :beard { expect coverage(site, sitting) == coverage(site, fresh(cut)) }
    }
  }
}

// A line is shaded over 1.8 mm on either side.
test "outside today's beard, no hair or shade is drawn but what has had time to grow" (
  cut: Cut,
  today: Lengths,
  shape: BeardShape,
  when: When,
  places: [(i8, u8, u8); 8],
) {
  sitting = with_shape(shape, cut, when, today: today)
  grown = F64(when.weeks() * 2)
  for (x, down, forward) in places {
    root = root_near(point(F64(x), -20.0 - F64(down) / 2.0, F64(forward) / 2.0))
    if root.site.area != :beard or inside(root.site, shape) >= 0.0 { continue }
    expect measure(root, sitting) <= grown + 1e-6
    expect inside(root.site, shape) > -1.8 or coverage(root.site, sitting) <= hidden_by(grown)
  }
}

test "bare cheeks grow from nothing, beside a moustache that grows from its length" {
  (jaw, lip) = (root_near(point(55.0, -72.0, 25.0)), root_near(point(12.0, -56.0, 90.0)))
  sitting = with_shape(:moustache, Cut { lengths: millimetres(40.0, 6.0, 3.0) }, :after_cut(2))
  expect measure(jaw, sitting).is_near(4.0, 1e-6) and measure(lip, sitting).is_near(7.0, 1e-6)
}

test "today's shape makes no difference to the scalp, or to a face with no beard" (
  cut: Cut,
  shape: BeardShape,
  when: When,
  places: [(i8, i8, i8); 8],
) {
  for (x, y, z) in places {
    root = root_near(point(F64(x), F64(y), F64(z)))
    today = if root.site.area == :beard { Lengths { ..shaggy, beard: 0 } } else { shaggy }
    shaped = with_shape(shape, cut, when, today: today)
    full = with_shape(:full, cut, when, today: today)
    expect hair_at(root, shaped) == hair_at(root, full)
    expect coverage(root.site, shaped) == coverage(root.site, full)
  }
}

// The wait knows the shapes only by their order, and the picture only by their outlines.
test "the beard that he has chosen is all there when his wait ends, and not a week before" {
  places = [
    point(53.0, -50.0, 56.0), point(55.0, -72.0, 25.0), point(0.0, -100.0, 88.0),
    point(12.0, -56.0, 90.0),
  ]

  for shape in BeardShape.all {
    for beard_shape in BeardShape.all {
      cut = Cut { lengths: millimetres(40.0, 6.0, 6.0), beard_shape }
      wanted = places.map(root_near).filter(root => inside(root.site, beard_shape) >= 0.0)
      wait = weeks_for_cut(with_shape(shape, cut, :before_cut).plan)
      for week in 0..=wait {
        sitting = with_shape(shape, cut, :after_cut(Week(week)))
        expect wanted.all(root => measure(root, sitting) > 5.999) == (week == wait)
      }
    }
  }
}
