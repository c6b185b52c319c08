import ./cut { Fade, FadeStart }
import ./kit { Kit }
import ./length { notch_at }
import ./samples { chosen, millimetres }

fn wait_for(today: Lengths, lengths: Lengths) -> Int {
  weeks_for_cut(Plan(chosen(Cut { lengths }), today, Kit {}))
}

test "hair that's exactly long enough needs no wait" {
  expect wait_for(millimetres(40.0, 6.0, 3.0), millimetres(40.0, 6.0, 3.0)) == 0
}

test "part of a week counts as a whole one" {
  today = millimetres(30.0, 13.0, 0.0)
  expect weeks_for_area(today, millimetres(45.0, 0.0, 0.0), :top) == 5
  expect weeks_for_area(today, millimetres(40.0, 0.0, 0.0), :top) == 4
  expect weeks_for_area(today, millimetres(0.0, 0.0, 0.5), :beard) == 1
}

test "the slowest area sets the wait, even if another is missing more" {
  // The top needs 15 mm at 3 mm a week, and the beard 13 mm at 2 mm a week.
  expect wait_for(millimetres(30.0, 13.0, 0.0), millimetres(45.0, 6.0, 13.0)) == 7
}

// His sides are 16 mm, above a mid fade.
fn wait_with_edge(edge: F64, sides: F64, fade: Fade, start: F64) -> Int {
  cut = Cut { lengths: millimetres(40.0, sides, 0.0), fade, fade_start: FadeStart(notch_at(start)) }
  last_fade = LastFade { height: :mid, edge: notch_at(edge) }
  weeks_for_cut(Plan(chosen(cut), millimetres(40.0, 16.0, 0.0), Kit {}, last_fade: last_fade))
}

test wait_with_edge {
  0.0, 16.0, :mid, 0.0  => 0
  0.0, 16.0, :high, 0.0 => 0
  0.0, 16.0, :mid, 0.5  => 1
  0.0, 16.0, :high, 6.0 => 2
  0.0, 3.0, :high, 6.0  => 1
  0.0, 16.0, :low, 0.0  => 6
  0.0, 16.0, :off, 0.0  => 6
  3.0, 3.0, :off, 0.0   => 0
  0.0, 25.0, :mid, 0.0  => 3
  16.0, 25.0, :off, 0.0 => 3
}

// His beard is 13 mm today.
fn wait_with_shape(shape_today: BeardShape, beard_shape: BeardShape, beard: F64) -> Int {
  cut = Cut { lengths: millimetres(40.0, 6.0, beard), beard_shape }
  weeks_for_cut(Plan(chosen(cut), millimetres(40.0, 6.0, 13.0), Kit {}, shape_today: shape_today))
}

test wait_with_shape {
  :moustache, :moustache, 13.0 => 0
  :moustache, :moustache, 16.0 => 2
  :goatee, :moustache, 13.0    => 0
  :lined, :goatee, 13.0        => 0
  :moustache, :goatee, 13.0    => 7
  :goatee, :lined, 0.5         => 1
  :lined, :full, 10.0          => 5
  :moustache, :full, 150.0     => 75
  :moustache, :full, 0.0       => 0
}
