import ./samples { millimetres }

test "hair that's exactly long enough needs no wait" {
  expect weeks_for_cut(millimetres(40.0, 6.0, 3.0), millimetres(40.0, 6.0, 3.0)) == 0
}

test "part of a week counts as a whole one" {
  today = millimetres(30.0, 13.0, 0.0)
  expect weeks_for_area(today, millimetres(45.0, 0.0, 0.0), :top) == 5
  expect weeks_for_area(today, millimetres(40.0, 0.0, 0.0), :top) == 4
  expect weeks_for_area(today, millimetres(0.0, 0.0, 0.5), :beard) == 1
}

test "the slowest area sets the wait, even if another is missing more" {
  // The top needs 15 mm at 3 mm a week, and the beard 13 mm at 2 mm a week.
  expect weeks_for_cut(millimetres(30.0, 13.0, 0.0), millimetres(45.0, 6.0, 13.0)) == 7
}
