import ./samples { chosen, millimetres }

const shaggy = millimetres(70.0, 35.0, 16.0)

test "each area gets the tool that suits its length" {
  plan = Plan(chosen(Cut { lengths: millimetres(45.0, 6.0, 0.0) }), shaggy, Kit {})
  expect plan.top == Pass { tool: :scissors, length: 450 }
  expect plan.sides == Pass { tool: :blade(:two), length: 60 }
  expect plan.beard == Pass { tool: :blade(:razor), length: 0 }
  expect plan.crown == [:three, :five]
}

test "an area that's too short is left to grow" {
  plan = Plan(chosen(Cut { lengths: millimetres(100.0, 40.0, 25.0) }), shaggy, Kit {})
  expect plan.top == Pass { tool: :untouched, length: 700 }
  expect plan.sides == Pass { tool: :untouched, length: 350 }
  expect plan.beard == Pass { tool: :untouched, length: 160 }
}

test "an area that's just long enough is still evened out" {
  plan = Plan(chosen(Cut { lengths: shaggy }), shaggy, Kit {})
  expect plan.sides == Pass { tool: :scissors, length: 350 }
  expect plan.beard == Pass { tool: :blade(:five), length: 160 }
}

test "a missing guard gives way to a longer one, or to scissors" {
  cut = Cut { lengths: millimetres(13.0, 3.0, 6.0) }
  plan = Plan(chosen(cut), shaggy, Kit { missing: [:one, :two, :three, :four] })
  expect plan.top == Pass { tool: :scissors, length: 130 }
  expect plan.sides == Pass { tool: :blade(:one_and_a_half), length: 45 }
  expect plan.beard == Pass { tool: :scissors, length: 100 }
}

test "a fade ends at the hair that's there, and not at the hair that's wanted" {
  cut = Cut { lengths: millimetres(45.0, 13.0, 0.0), fade: :mid }
  expect Plan(chosen(cut), shaggy, Kit {}).fade
    == [:razor, :bare_clipper, :half, :one, :two, :three]
  expect Plan(chosen(cut), millimetres(70.0, 3.0, 0.0), Kit {}).fade
    == [:razor, :bare_clipper, :half]
}

test "there's no fade unless the sides are longer than its start" {
  cut = Cut { lengths: millimetres(45.0, 3.0, 0.0), fade: :high, fade_start: 3 }
  expect Plan(chosen(cut), shaggy, Kit {}).fade.is_empty()
}
