test "a full kit goes from skin to a number 4 in five steps" {
  expect blades_between(Kit {}, 0, 130) == [:bare_clipper, :half, :one, :two, :three]
}

test "a missing guard is replaced by its neighbour" {
  expect blades_between(Kit {}, 30, 100) == [:two]
  expect blades_between(Kit { missing: [:two] }, 30, 100) == [:one_and_a_half]
}

test "lengths that are close, equal or the wrong way round need no blend" {
  expect blades_between(Kit {}, 30, 60).is_empty()
  expect blades_between(Kit {}, 60, 60).is_empty()
  expect blades_between(Kit {}, 250, 30).is_empty()
}

// The claims about blends all rest on this, so each of its limits is tried from both sides.
test is_smooth {
  0, 5      => true
  0, 6      => false
  45, 95    => true
  45, 96    => false
  60, 120   => true
  60, 121   => false
  159, 219  => true
  159, 220  => false
  160, 1500 => true
}

test "a line shows only where the hair is too short for scissors" {
  expect leaves_line(15, 60)
  expect not leaves_line(30, 60)
  expect leaves_line(99, 600)
  expect not leaves_line(100, 600)
}

// Finds the fewest blades that make every step smooth, by trying all the ways.
fn fewest_blades(kit: Kit, low: Length, high: Length) -> Int? {
  if is_smooth(low, high) { return 0 }
  choices = Blade.all.filter(
    blade => kit.owns(blade) and low < blade.length < high and is_smooth(low, blade.length)
  )

  1 + try choices.filter_map(blade => fewest_blades(kit, blade.length, high)).min()
}

test "no smooth blend has fewer blades" (kit: Kit, low: Blade, high: Blade) {
  if fewest_blades(kit, low.length, high.length) is some(fewest) {
    expect blades_between(kit, low.length, high.length).size == fewest
  }
}
