import test_tabs { BrowserTab, css, open_tab }
import ../helpers {
  NoGraphics, cautions_on_card, enter, go_to, leave_box, long_enough, open_at, read_card,
  remove_guards, slide, start_new_customer, verdict,
}
import ../state/easel { Graphics }

with test_tabs, Graphics = NoGraphics {}

// The card's line for the beard, any cautions, and the cut's code.
fn beard_and_code(tab: BrowserTab) -> List<Text> {
  [read_card(tab, from: "Beard:")[0]] + cautions_on_card(tab) + [read_card(tab, from: "Code:")[0]]
}

fn is_box_ticked(tab: BrowserTab) -> Bool {
  go_to(tab, "Beard")
  tab.is_checked(leave_box)
}

fn set_todays_beard(tab: BrowserTab, millimetres: F64) {
  go_to(tab, "Today")
  slide(tab, "Beard", millimetres)
}

test "a beard grows more slowly than hair" {
  tab = open_at("Beard")
  slide(tab, "Beard", 22.0)
  expect verdict(tab) == "This cut needs 6 weeks of growth"
}

test "a clean shave has no shape to choose" {
  tab = open_at("Beard")
  tab.click("Goatee")
  slide(tab, "Beard", 0.0)
  expect not tab.is_visible("Shape")
  slide(tab, "Beard", 3.0)
  expect tab.is_visible("Shape") and tab.is_checked("Goatee")
}

test "a clean-shaven man who picks a haircut doesn't wait for a beard" {
  set_time_limit(120s)
  tab = open_tab("/")
  set_todays_beard(tab, 0.0)
  go_to(tab, "Style")
  expect tab.texts(css(".gallery button")).filter(label => label.has('+'))
    == ["Undercut +10 weeks", "Slick back +20 weeks"]
  tab.click("Buzz cut")
  expect verdict(tab) == long_enough
  expect beard_and_code(tab) == ["Beard: Leave as it is", "Code: 76Z-223-22J"]
}

test "a bearded man who picks a haircut keeps his beard" {
  set_time_limit(120s)
  tab = open_tab("/")
  set_todays_beard(tab, 50.0)
  go_to(tab, "Style")
  tab.click("Buzz cut")
  expect tab.texts(css(".readout dd")) == ["6 mm", "4.5 mm", "50 mm"]
  go_to(tab, "Beard")
  expect tab.texts(css(".length strong")) == ["50 mm"] and tab.is_checked("Full")
  expect beard_and_code(tab) == ["Beard: Leave as it is", "Code: 76Z-223-22J"]

  // He has seen it all, and still hasn't chosen a length.
  tab.reload()
  set_todays_beard(tab, 1.5)
  expect verdict(tab) == long_enough
  expect beard_and_code(tab) == ["Beard: Leave as it is", "Code: 76Z-223-22J"]
}

test "picking a shape doesn't choose a length" {
  set_time_limit(120s)
  tab = open_at("Beard")
  tab.click("Goatee")
  set_todays_beard(tab, 25.0)
  expect beard_and_code(tab)
    == ["Beard: Don't shorten, goatee only, shave the rest", "Code: F7Z-M42-22B"]
}

test "a chosen beard outlasts a reload and is waited for, until there's a new customer" {
  set_time_limit(120s)
  tab = open_at("Beard")
  slide(tab, "Beard", 6.0)
  tab.reload()
  set_todays_beard(tab, 0.0)
  expect verdict(tab) == "This cut needs 3 weeks of growth"
  expect beard_and_code(tab) == [
    "Beard: Don't shave",
    "Beard: 6 mm needs 3 weeks of growth. Today it stays at 0 mm.",
    "Code: F77-M22-22K",
  ]

  start_new_customer(tab)
  set_todays_beard(tab, 0.0)
  expect beard_and_code(tab) == ["Beard: Leave as it is", "Code: F7Z-M22-22Z"]
}

test "a typed code chooses its beard" {
  set_time_limit(120s)
  tab = open_tab("/")
  enter(tab, "765-233-224")
  set_todays_beard(tab, 50.0)
  go_to(tab, "Beard")
  expect tab.texts(css(".length strong")) == ["3 mm"] and tab.is_checked("Lined up")
  expect beard_and_code(tab)
    == ["Beard: Clipper #1 (3 mm), cheeks and neck lined up", "Code: 765-233-224"]
}

test "a link chooses its beard, even if that's as long as today's" {
  set_time_limit(120s)
  tab = open_tab("/?code=F78-M22-22P")
  set_todays_beard(tab, 50.0)
  expect beard_and_code(tab)
    == ["Beard: Clipper #3 (10 mm), with natural edges", "Code: F78-M22-22P"]
}

fn buzz_cut_with(todays_beard: F64) -> BrowserTab {
  tab = open_tab("/")
  slide(tab, "Beard", todays_beard)
  tab.click("Next")
  tab.click("Buzz cut")
  tab
}

// He gives his beard's shortest part, which for a patchy one may be 0.
test "a man who picks only a haircut has his beard left as it is, whatever its length" {
  set_time_limit(120s)
  beard = each(0, 10, 25, 150)
  tab = buzz_cut_with(F64(beard))
  expect tab.texts(css(".readout dd")) == ["6 mm", "4.5 mm", "{beard} mm"] and is_box_ticked(tab)

  // The code's digits are 5 4 30, 0 0 1, 0 0, and 109 % 31 is 16.
  expect beard_and_code(tab) == ["Beard: Leave as it is", "Code: 76Z-223-22J"]
}

test "a beard that he hasn't chosen needs no guard" {
  set_time_limit(120s)
  tab = buzz_cut_with(3.0)
  go_to(tab, "Hair")
  remove_guards(tab, ["#1 (3 mm)"])
  expect beard_and_code(tab) == ["Beard: Leave as it is", "Code: 76Z-223-22J"]
}

test "his code leaves his beard alone next month too" {
  set_time_limit(120s)
  [.., code_line] = beard_and_code(buzz_cut_with(25.0)) else panic("a card ends with its code")
  tab = open_tab("/")
  enter(tab, code_line.replace("Code: ", ""))
  slide(tab, "Beard", 50.0)
  expect beard_and_code(tab) == ["Beard: Leave as it is", code_line]
  expect is_box_ticked(tab)

  // A code from before there was a box still chooses its beard.
  enter(tab, "76J-223-227")
  expect not is_box_ticked(tab)
  expect beard_and_code(tab)
    == ["Beard: Scissors, leaving 50 mm, with natural edges", "Code: 76J-223-227"]
}

test "unticking the box chooses the length that's shown, and ticking it takes the choice back" {
  set_time_limit(120s)
  tab = buzz_cut_with(0.0)
  go_to(tab, "Beard")
  tab.click(leave_box)
  expect beard_and_code(tab) == ["Beard: Clean shave", "Code: 762-223-22N"]
  go_to(tab, "Beard")
  slide(tab, "Beard", 6.0)
  expect verdict(tab) == "This cut needs 3 weeks of growth"
  tab.click(leave_box)
  expect verdict(tab) == long_enough
  expect tab.texts(css(".length strong")) == ["0 mm"]
  expect beard_and_code(tab) == ["Beard: Leave as it is", "Code: 76Z-223-22J"]
}

test "the slider unticks the box, and keeps the shape" {
  set_time_limit(120s)
  tab = open_tab("/")
  slide(tab, "Beard", 25.0)
  go_to(tab, "Beard")
  tab.click("Goatee")
  expect tab.is_checked(leave_box)
  slide(tab, "Beard", 10.0)
  expect not tab.is_checked(leave_box)
  expect beard_and_code(tab)
    == ["Beard: Clipper #3 (10 mm), goatee only, shave the rest", "Code: F78-M42-22Z"]
  go_to(tab, "Beard")
  tab.click("Türkçe")
  tab.click("Sakalım kısaltılmasın")
  expect tab.texts(css(".length strong")) == ["25 mm"] and tab.is_checked("Top sakal")
}

test "a code keeps a shape that its card didn't show, as he had no beard that day" {
  set_time_limit(120s)
  tab = open_at("Beard")
  tab.click("Moustache")
  set_todays_beard(tab, 0.0)
  expect beard_and_code(tab) == ["Beard: Leave as it is", "Code: F7Z-M52-22G"]
  next_time = open_tab("/", browser: "phone")
  slide(next_time, "Beard", 25.0)
  enter(next_time, "F7Z-M52-22G")
  expect beard_and_code(next_time)
    == ["Beard: Don't shorten, moustache only, shave the rest", "Code: F7Z-M52-22G"]
}
