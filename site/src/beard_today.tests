// The shape that his beard has today, from end to end. picture.tests has what's drawn of it.
import test_tabs { BrowserTab, css, open_tab, role }
import ./helpers {
  NoGraphics, enter, give_beard, go_to, leave_box, long_enough, read_card, shape_in, slide,
  start_new_customer, todays_hair, verdict,
}
import ./state/easel { Graphics }

with test_tabs, Graphics = NoGraphics {}

const wait_hint = "Part of this shape is bare today. Choose a length to see the wait."

fn caption(tab: BrowserTab) -> Text { tab.texts(css(".readout h2")).join("") }

test "today's shape starts as Full, and picking one doesn't give his hair" {
  tab = open_tab("/")
  expect shape_in(tab, "Today") == "Full"
  for shape in ["Moustache", "Goatee", "Lined up", "Full"] {
    tab.click(shape)
    expect shape_in(tab, "Today") == shape and verdict(tab) == ""
    for step in ["Style", "Hair", "Beard", "Finish", "Card"] {
      expect tab.is_disabled(role(:tab, step))
    }
  }

  tab.click("Türkçe")
  expect tab.texts(css("legend"))[1] == "Bugünkü sakalınız"
  expect tab.texts(css("fieldset:nth-of-type(2) label"))
    == ["Tam sakal", "Hatlı", "Top sakal", "Bıyık"]
}

test "the shape is hidden while he has no beard, and is kept until there's a new customer" {
  tab = open_tab("/")
  tab.click("Goatee")
  slide(tab, "Beard", 0.0)
  expect not tab.is_visible("Your beard today") and not tab.is_visible("Goatee")
  slide(tab, "Beard", 13.0)
  expect tab.is_visible("Your beard today") and shape_in(tab, "Today") == "Goatee"
  tab.reload()
  expect shape_in(tab, "Today") == "Goatee"
  start_new_customer(tab)
  expect shape_in(tab, "Today") == "Full" and todays_hair(tab) == "60, 25, None, 10"
}

test "a man with a moustache keeps it, or has it trimmed" {
  set_time_limit(120s)
  tab = open_tab("/")
  give_beard(tab, 13.0, "Moustache")
  expect shape_in(tab, "Beard") == "Full"
  tab.click("Moustache")
  expect tab.is_checked(leave_box) and verdict(tab) == long_enough
  expect read_card(tab, from: "Beard:") == [
    "Beard: Don't shorten, moustache only, shave the rest",
    "Date: 1 March 2027",
    "Next visit: 15 March 2027",
    "Code: F7Z-M52-22G",
    "Hair code: F752-2TVG-4US",
  ]

  go_to(tab, "Beard")
  slide(tab, "Beard", 6.0)
  card = read_card(tab, from: "Beard:")
  expect card[0] == "Beard: Clipper #2 (6 mm), moustache only, shave the rest"
  expect card.has("Code: F77-M52-223") and verdict(tab) == long_enough
}

test "picking a shape in either step leaves the other's as it was" {
  set_time_limit(120s)
  tab = open_tab("/")
  give_beard(tab, 16.0, "Lined up")
  go_to(tab, "Beard")
  tab.click("Goatee")
  slide(tab, "Beard", 10.0)
  card = read_card(tab, from: "Beard:")
  expect card[0] == "Beard: Clipper #3 (10 mm), goatee only, shave the rest"
  expect card.has("Code: F78-M42-22Z") and verdict(tab) == long_enough
  expect shape_in(tab, "Today") == "Lined up"
  tab.type("Weeks of growth", "0")
  expect caption(tab) == "Today, after the cut"
  tab.click("Full")
  expect caption(tab) == "Today, before the cut"
  expect shape_in(tab, "Beard") == "Goatee" and read_card(tab, from: "Beard:") == card
}

test "a goatee can be shaved off" {
  set_time_limit(120s)
  tab = open_tab("/")
  give_beard(tab, 13.0, "Goatee")
  go_to(tab, "Beard")
  slide(tab, "Beard", 0.0)
  expect verdict(tab) == long_enough
  expect read_card(tab, from: "Beard:")[..2] == ["Beard: Clean shave", "Date: 1 March 2027"]
}

test "entering both codes keeps today's beard and its shape" {
  set_time_limit(120s)
  tab = open_tab("/")
  give_beard(tab, 13.0, "Moustache")
  enter(tab, "F77-M52-223", hair: "F752-2TVG-4US")
  expect todays_hair(tab) == "35, 6, Mid, 0, 13" and verdict(tab) == ""
  expect shape_in(tab, "Today") == "Moustache"
  tab.click("Next")
  expect verdict(tab) == long_enough and read_card(tab).has("Code: F77-M52-223")
}

test "a man with a moustache who picks only a haircut doesn't wait for a beard" {
  set_time_limit(120s)
  tab = open_tab("/")
  give_beard(tab, 13.0, "Moustache")
  tab.click("Next")
  expect tab.texts(css(".gallery button"))[0] == "Buzz cut" and verdict(tab) == long_enough
  expect read_card(tab, from: "Beard:")[..2] == ["Beard: Leave as it is", "Date: 1 March 2027"]
  go_to(tab, "Beard")
  expect tab.count(css(".caution")) == 0 and tab.is_visible(wait_hint)
  tab.click("Moustache")
  expect verdict(tab) == long_enough and tab.count(css(".caution")) == 0
  expect not tab.is_visible(wait_hint)
}

test "a goatee waits for a bare chin to reach today's length, though he has chosen none" {
  set_time_limit(120s)
  caution = "Beard shape: Goatee (13 mm) needs 7 weeks of growth. Part of it is bare today."
  tab = open_tab("/")
  give_beard(tab, 13.0, "Moustache")
  go_to(tab, "Beard")
  tab.click("Goatee")
  expect tab.is_checked(leave_box) and verdict(tab) == "This cut needs 7 weeks of growth"
  expect tab.texts(css(".caution")) == [caution] and not tab.is_visible(wait_hint)
  expect read_card(tab, from: "Beard:") == [
    "Beard: Don't shorten, goatee only, shave the rest",
    caution,
    "Date: 1 March 2027",
    "Next visit: 15 March 2027",
    "Long enough on: 19 April 2027",
    "Code: F7Z-M42-22B",
    "Hair code: F752-2TVG-4US",
  ]

  go_to(tab, "Beard")
  tab.click("Lined up")
  expect tab.is_checked(leave_box) and verdict(tab) == "This cut needs 7 weeks of growth"
  tab.click("Goatee")
  slide(tab, "Beard", 6.0)
  expect verdict(tab) == "This cut needs 3 weeks of growth"
  tab.click(leave_box)
  go_to(tab, "Today")
  slide(tab, "Beard", 0.0)
  expect verdict(tab) == long_enough
  expect read_card(tab, from: "Beard:")[..2] == ["Beard: Leave as it is", "Date: 1 March 2027"]
}

test "a larger shape than he has grows from nothing, once he has chosen its length" {
  set_time_limit(120s)
  caution = "Beard shape: Full (10 mm) needs 5 weeks of growth. Part of it is bare today."
  tab = open_tab("/")
  give_beard(tab, 13.0, "Moustache")
  go_to(tab, "Beard")
  slide(tab, "Beard", 10.0)
  expect verdict(tab) == "This cut needs 5 weeks of growth"
  expect tab.texts(css(".caution")) == [caution] and not tab.is_visible(wait_hint)
  expect read_card(tab, from: "Beard:") == [
    "Beard: Clipper #3 (10 mm), with natural edges",
    caution,
    "Date: 1 March 2027",
    "Next visit: 15 March 2027",
    "Long enough on: 5 April 2027",
    "Code: F78-M22-22P",
    "Hair code: F752-2TVG-4US",
  ]

  go_to(tab, "Style")
  expect tab.texts(css(".gallery button"))[0] == "Buzz cut +5 weeks"
  go_to(tab, "Beard")
  tab.click("Moustache")
  expect verdict(tab) == long_enough and tab.count(css(".caution")) == 0
}

test "a shape that's hidden, as he has no beard, makes no difference to the card" {
  set_time_limit(120s)
  tab = open_tab("/?code=F78-M22-22P")
  slide(tab, "Beard", 0.0)
  card = read_card(tab, from: "Beard:")
  go_to(tab, "Today")
  give_beard(tab, 13.0, "Moustache")
  slide(tab, "Beard", 0.0)
  expect read_card(tab, from: "Beard:") == card
}
