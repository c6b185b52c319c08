import ./cut { Cut, Fade }
import ./kit { Kit }
import ./length { Lengths, notch_at }
import ./samples { chosen, day }
import ./styles { Haircut }

// These are in millimetres, and the top and the sides may be between two notches.
fn scalp(top: F64, sides: F64, height: Fade = :off, edge: F64 = 0.0) -> Scalp {
  fade = if height == :off { none } else { some(LastFade { height, edge: notch_at(edge) }) }
  Scalp { top: (top * 10.0).to_int_clamped(), sides: (sides * 10.0).to_int_clamped(), fade }
}

fn left_after(style: Haircut, today: Scalp, kit: Kit = Kit {}) -> Scalp {
  lengths = Lengths { top: notch_within(today.top), sides: notch_within(today.sides), beard: 0 }
  plan = Plan(chosen(style.applied_to(Cut { lengths })), lengths, kit, last_fade: today.fade)
  today.left_by(plan)
}

test "a cut leaves what's really cut, whatever was asked" {
  expect left_after(:crop, scalp(60.0, 25.0)) == scalp(35.0, 6.0, height: :mid)
  expect left_after(:crop, scalp(25.0, 3.0)) == scalp(25.0, 3.0, height: :mid)
  expect left_after(:crop, scalp(25.0, 0.0)) == scalp(25.0, 0.0)
  expect left_after(:crew, scalp(60.0, 25.0), kit: Kit { missing: [:half] })
    == scalp(25.0, 10.0, height: :low, edge: 3.0)
}

test "a cut fade's edge is its first blade, or the old edge if that's shorter" {
  expect left_after(:crew, scalp(40.0, 13.0, height: :low, edge: 3.0))
    == scalp(25.0, 10.0, height: :low, edge: 1.5)
  expect left_after(:crew, scalp(40.0, 13.0, height: :taper, edge: 0.5))
    == scalp(25.0, 10.0, height: :low, edge: 0.5)
}

test "above a lower fade, the sides count as no longer than the old edge" {
  expect left_after(:crew, scalp(40.0, 10.0, height: :mid, edge: 3.0))
    == scalp(25.0, 3.0, height: :low, edge: 1.5)
  expect left_after(:crew, scalp(40.0, 10.0, height: :mid, edge: 0.5)) == scalp(25.0, 0.5)
  expect left_after(:crew, scalp(40.0, 25.0, height: :mid, edge: 16.0))
    == scalp(25.0, 10.0, height: :low, edge: 1.5)
}

test "with no new fade, the old one remains unless the sides are cut down to its edge" {
  expect left_after(:buzz, scalp(40.0, 10.0, height: :mid, edge: 3.0))
    == scalp(6.0, 4.5, height: :mid, edge: 3.0)
  expect left_after(:buzz, scalp(40.0, 10.0, height: :mid, edge: 4.5)) == scalp(6.0, 4.5)
  expect left_after(:buzz, scalp(40.0, 10.0, height: :mid, edge: 6.0)) == scalp(6.0, 4.5)
}

test "hair gains 3 mm for each whole week, up to the end of the scale" {
  record = HairRecord { date: day("2027-03-01"), left: scalp(35.0, 6.0, height: :mid) }
  for not_a_week in ["0000-01-01", "2027-02-15", "2027-02-28", "2027-03-01", "2027-03-07"] {
    expect record.grown_to(day(not_a_week)) == record.left
  }

  expect record.grown_to(day("2027-03-08")) == scalp(38.0, 9.0, height: :mid, edge: 3.0)
  expect record.grown_to(day("2027-03-14")) == scalp(38.0, 9.0, height: :mid, edge: 3.0)
  expect record.grown_to(day("2027-03-15")) == scalp(41.0, 12.0, height: :mid, edge: 6.0)
  expect record.grown_to(day("2028-03-01")) == scalp(150.0, 150.0)
  expect record.grown_to(day("9999-12-31")) == scalp(150.0, 150.0)
}

test "only an area that isn't shortened keeps its estimate" {
  expect left_after(:slick_back, scalp(84.0, 29.5)) == scalp(84.0, 29.5)
  expect left_after(:slick_back, scalp(84.0, 39.0)) == scalp(84.0, 35.0)
  expect left_after(:slick_back, scalp(129.5, 29.5)) == scalp(120.0, 29.5)
  expect left_after(:crop, scalp(38.0, 9.0), kit: Kit { missing: [:two] })
    == scalp(35.0, 9.0, height: :mid)
}

test "sides that aren't shortened keep their estimate above a fade, unless it's a lower one" {
  expect left_after(:crew, scalp(25.0, 9.0, height: :low, edge: 3.0))
    == scalp(25.0, 9.0, height: :low, edge: 1.5)
  expect left_after(:crew, scalp(25.0, 9.0, height: :mid, edge: 3.0))
    == scalp(25.0, 3.0, height: :low, edge: 1.5)
}

// The sides have 86 mm and the edge 81, which are both 80 on the scale.
test "once the edge has caught up on the scale, the sides' estimate is the edge's" {
  left = scalp(60.0, 80.0, height: :mid, edge: 75.0)
  expect HairRecord { date: day("2027-03-01"), left }.grown_to(day("2027-03-15"))
    == scalp(66.0, 81.0)
}
