// What a tab has saved, whichever version of the page saved it. The oldest come first.
import test_tabs { BrowserTab, css, open_blank_tab, open_tab, role }
import ../helpers {
  NoGraphics, give_faded_hair, go_to, leave_box, long_enough, read_card, shape_in, slide,
  todays_hair, verdict,
}
import ./easel { Graphics }

with test_tabs, Graphics = NoGraphics {}

fn open_saved(visit: Str) -> BrowserTab {
  tab = open_blank_tab()
  tab.store(:tab, "visit", visit)
  tab.visit("/")
  tab
}

// A buzz cut for a man with a 50 mm beard.
const first_version = `{"today":{"top":20,"sides":11,"beard":16},`
  + `"cut":{"lengths":{"top":5,"sides":4,"beard":NOTCH},"styling":"forward","fade":"off",`
  + `"fade_start":0,"neckline":"square","beard_shape":"SHAPE","services":{"bits":0}},`
  + `"appearance":{"skin":"olive","hair":"dark_brown","texture":"curly"},"has_seen_cut":true}`

test "a visit that the first version saved opens, and keeps only a beard that he must have chosen" {
  (saved_notch, saved_shape, length, shape) = each(
    (3, "lined", "25 mm", "Full"),
    (3, "goatee", "25 mm", "Goatee"),
    (5, "lined", "6 mm", "Lined up"),
    (16, "full", "50 mm", "Full"),
  )

  text = first_version.replace("NOTCH", "{saved_notch}").replace("SHAPE", saved_shape)
  tab = open_saved(text)
  expect todays_hair(tab) == "70, 25, None, 50" and tab.is_checked("Curly")
  expect verdict(tab) == "" and tab.is_disabled(role(:tab, "Card"))
  slide(tab, "Beard", 25.0)
  tab.reload()
  go_to(tab, "Hair")
  expect tab.texts(css(".length strong")) == ["6 mm", "4.5 mm"] and tab.is_checked("Square")
  go_to(tab, "Beard")
  expect tab.texts(css(".length strong")) == [length] and tab.is_checked(shape)
}

// The same, as the second version first saved it, with the beard not chosen.
const second_version = `{"stet_version":2,"order":{"today":{"top":20,"sides":11,"beard":16},`
  + `"cut":{"lengths":{"top":5,"sides":4,"beard":16},"styling":"forward","fade":"off",`
  + `"fade_start":0,"neckline":"square","beard_shape":"full","services":{"bits":0}},`
  + `"has_chosen_beard":false},`
  + `"appearance":{"skin":"olive","hair":"dark_brown","texture":"curly"},"has_seen_cut":true}`

test "a visit that has no time for today's hair keeps its lengths, and asks for them first" {
  tab = open_saved(second_version)
  expect todays_hair(tab) == "70, 25, None, 50"
  expect verdict(tab) == "" and tab.is_disabled(role(:tab, "Card"))
  tab.click("Next")
  go_to(tab, "Beard")
  expect tab.texts(css(".readout dd")) == ["6 mm", "4.5 mm", "50 mm"] and tab.is_checked(leave_box)
}

test "a visit that was saved before there were last fades has none, and its card has a date" {
  set_time_limit(120s)
  given = `"today_given_at":"2027-02-28T23:00:00Z","has_seen_cut"`
  tab = open_saved(second_version.replace(`"has_seen_cut"`, given))
  expect todays_hair(tab) == "70, 25, None, 50" and verdict(tab) == long_enough
  expect read_card(tab).has("Date: 28 February 2027")
}

// From before Today had a shape. He has a 13 mm beard, and asks for a 10 mm goatee.
const visit_with_no_shape = `{"stet_version":2,"order":{"today":{"top":14,"sides":6,"beard":7},`
  + `"last_fade":{"height":"mid","edge":3},`
  + `"cut":{"lengths":{"top":13,"sides":5,"beard":6},"styling":"forward","fade":"mid",`
  + `"fade_start":0,"neckline":"natural","beard_shape":"goatee","services":{"bits":0}},`
  + `"has_chosen_beard":true},"today_given_at":"2027-03-01T08:00:00Z",`
  + `"appearance":{"skin":"olive","hair":"dark_brown","texture":"curly"},"has_seen_cut":true}`

test "a visit that was saved before Today had a shape has Full, and the rest as it was" {
  set_time_limit(120s)
  tab = open_saved(visit_with_no_shape)
  expect shape_in(tab, "Today") == "Full" and tab.is_checked("Curly")
  expect todays_hair(tab) == "40, 10, Mid, 3, 13" and verdict(tab) == long_enough
  expect shape_in(tab, "Beard") == "Goatee" and read_card(tab).has("Code: F78-M42-22Z")
}

// A hair code has given him 84 mm on top and 9 mm on the sides, and he asks for a Slick back.
const visit_with_estimates = `{"stet_version":2,"order":{"today":{"top":22,"sides":5,"beard":6},`
  + `"last_fade":{"height":"high","edge":1},"shape_today":"full","remainders":{"top":8,"sides":6},`
  + `"cut":{"lengths":{"top":26,"sides":13,"beard":6},"styling":"swept_back","fade":"off",`
  + `"fade_start":0,"neckline":"natural","beard_shape":"full","services":{"bits":0}},`
  + `"has_chosen_beard":false},"estimated_from":"2027-03-01",`
  + `"appearance":{"skin":"olive","hair":"dark_brown","texture":"straight"},"has_seen_cut":true}`

test "a visit is saved with its estimates in just this form, and opens with them" {
  set_time_limit(120s)
  linked = open_tab("/?code=VFZ-2E2-22J&h=R7BF-D32T-VG45J")
  expect linked.stored(:tab, "visit") == visit_with_estimates
  tab = open_saved(visit_with_estimates)
  tab.click("Next")
  expect read_card(tab).last() == "Hair code: R7BF-D32T-VG45J"
}

// The proofs take every Order's claim as given, and storage is the one way to get round it.
test "a saved visit whose unchosen beard isn't today's is dropped" {
  tab = open_tab("/")
  slide(tab, "Top", 90.0)
  go_to(tab, "Beard")
  slide(tab, "Beard", 3.0)
  text = tab.stored(:tab, "visit") else panic("the visit was saved")
  tab.reload()
  expect tab.texts(css(".length strong")) == ["90 mm", "25 mm", "10 mm"]
  tab.store(:tab, "visit", text.replace(`"has_chosen_beard":true`, `"has_chosen_beard":false`))
  tab.reload()
  expect tab.texts(css(".length strong")) == ["60 mm", "25 mm", "10 mm"]
  tab.click("Next")
  go_to(tab, "Beard")
  expect tab.texts(css(".length strong")) == ["10 mm"]
}

test "a saved visit whose estimate doesn't round down to its top is dropped" {
  tab = open_tab("/?code=VFZ-2E2-22J&h=R7BF-D32T-VG45J")
  text = tab.stored(:tab, "visit") else panic("the visit was saved")
  expect todays_hair(tab) == "80, 6, High, 0.5, 10"
  tab.store(:tab, "visit", text.replace(`"today":{"top":22`, `"today":{"top":2`))
  tab.reload()
  expect todays_hair(tab) == "60, 25, None, 10"
}

test "a saved visit whose edge is longer than its sides is dropped" {
  tab = open_tab("/")
  give_faded_hair(tab, 40.0, 10.0, "Mid", 3.0)
  text = tab.stored(:tab, "visit") else panic("the visit was saved")
  tab.store(:tab, "visit", text.replace(`"edge":3`, `"edge":7`))
  tab.reload()
  expect todays_hair(tab) == "60, 25, None, 10"
}
