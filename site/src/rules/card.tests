import ./cut { Cut, FadeStart }
import ./kit { Blade, Kit }
import ./last_fade { LastFade }
import ./samples { card_for, chosen, day, millimetres }

const crop = Cut { lengths: millimetres(35.0, 6.0, 0.0), fade: :mid }
const shaggy = millimetres(60.0, 25.0, 0.0)

fn next_visit(plan: Plan) -> Text { "{card_for(plan, "2027-12-20").next_visit()}" }

test "the next visit goes by the blade that the fade really starts from" {
  starts: List<FadeStart> = [0, 1, 2, 4]
  expect starts.map(
    fade_start => next_visit(Plan(chosen(Cut { ..crop, fade_start }), shaggy, Kit {}))
  ) == ["2028-01-03", "2028-01-03", "2028-01-10", "2028-01-10"]

  // An old edge that's bare doesn't make this a skin fade.
  bare = LastFade { height: :mid, edge: 0 }
  expect next_visit(Plan(chosen(Cut { ..crop, fade_start: 3 }), shaggy, Kit {}, last_fade: bare))
    == "2028-01-10"
}

test "a fade that's asked for but can't be cut counts as none" {
  expect next_visit(Plan(chosen(crop), millimetres(60.0, 0.0, 0.0), Kit {})) == "2028-01-24"
  missing: List<Blade> = [:one_and_a_half]
  expect next_visit(Plan(chosen(Cut { ..crop, fade_start: 4 }), shaggy, Kit { missing }))
    == "2028-01-24"
}

test "the day that it's long enough counts the beard, and a leap day" {
  expect card_for(Plan(chosen(crop), shaggy, Kit {}), "2028-02-20").long_enough_on() is none
  bearded = Cut { lengths: millimetres(35.0, 6.0, 3.0) }
  expect card_for(Plan(chosen(bearded), shaggy, Kit {}), "2028-02-20").long_enough_on()
    == day("2028-03-05")
}
