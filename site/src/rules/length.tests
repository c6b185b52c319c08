test "the scale rises from bare skin to 15 cm" {
  expect length_of(0) == 0 and length_of(last_notch) == 1500
  for notch in 1..=last_notch { expect length_of(notch - 1) < length_of(notch) }
}

test "a length between two notches takes the shorter" {
  expect length_of(notch_at(4.5)) == 45
  expect length_of(notch_at(9.9)) == 60
  expect length_of(notch_at(400.0)) == 1500
  expect [0, 4, 45, 99, 4000].map(length => length_of(notch_within(length))) == [0, 0, 45, 60, 1500]
}
