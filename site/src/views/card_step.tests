import test_tabs { css, open_blank_tab, open_tab, wait }
import time
import ../helpers {
  NoGraphics, cautions_on_card, give_beard, give_faded_hair, go_to, leave_box, open_at, read_card,
  remove_guards, shown_card, slide, verdict,
}
import ../state/easel { Graphics }

with test_tabs, Graphics = NoGraphics {}

test "the card has everything that was chosen" {
  set_time_limit(120s)
  tab = open_at("Hair")
  slide(tab, "Top", 80.0)
  for choice in ["Up", "High", "1.5 mm", "Square"] { tab.click(choice) }
  remove_guards(tab, ["#3 (10 mm)"])
  go_to(tab, "Beard")
  slide(tab, "Beard", 3.0)
  tab.click("Moustache")
  go_to(tab, "Finish")
  tab.click("Ear flame")
  tab.click("Next")

  // The code's digits are 22 5 3, 26 11 1, 0 4, and 238 % 31 is 21. The hair code has the 60 mm
  // that's left on top, so it starts with 18 5 4 2.
  expect shown_card(tab) == [
    "Top: Don't shorten (60 mm), lifted at the front",
    "Into the top: #2 → #4 → #6 → As it is",
    "Sides and back: Clipper #2 (6 mm)",
    "Fade: High: #½ → #1 → #2",
    "Neckline: Square",
    "Beard: Clipper #1 (3 mm), moustache only, shave the rest",
    "Finish: Ear flame",
    "Top: 80 mm needs 7 weeks of growth. Today it stays at 60 mm.",
    "No guard between 6 mm and 13 mm, so a line may show.",
    "Date: 1 March 2027",
    "Next visit: 22 March 2027",
    "Long enough on: 19 April 2027",
    "Code: R75-VD3-26Q",
    "Hair code: M764-2TVG-44A",
  ]

  tab.click("Copy code")
  expect tab.copied() == "R75-VD3-26Q"
}

test "a card with many cautions gives them in order, and leaving the beard changes only its own" {
  set_time_limit(120s)
  tab = open_tab("/")
  give_faded_hair(tab, 40.0, 10.0, "Mid", 3.0)
  give_beard(tab, 13.0, "Moustache")
  go_to(tab, "Hair")
  slide(tab, "Top", 60.0)
  slide(tab, "Sides and back", 10.0)
  for choice in ["Low", "1.5 mm"] { tab.click(choice) }
  remove_guards(tab, ["#½ (1.5 mm)", "#2 (6 mm)"])
  go_to(tab, "Beard")
  slide(tab, "Beard", 16.0)
  tab.click("Goatee")
  about_top = "Top: 60 mm needs 7 weeks of growth. Today it stays at 40 mm."
  about_fade: List<Text> = [
    "Last fade: 10 mm needs 3 weeks of growth. Its shortest part is 3 mm today.",
    "The barber has no 1.5 mm guard, so the fade starts at 3 mm.",
    "No guard between 4.5 mm and 10 mm, so a line may show.",
  ]

  expect verdict(tab) == "This cut needs 8 weeks of growth"
  expect cautions_on_card(tab)
    == [
      about_top,
      "Beard: 16 mm needs 2 weeks of growth. Today it stays at 13 mm.",
      "Beard shape: Goatee (16 mm) needs 8 weeks of growth. Part of it is bare today.",
    ] + about_fade
  expect read_card(tab, from: "Long enough on:")
    == ["Long enough on: 26 April 2027", "Code: M8A-G42-22W", "Hair code: G522-2TVG-4QD"]

  go_to(tab, "Beard")
  tab.click(leave_box)
  expect verdict(tab) == "This cut needs 7 weeks of growth"
  expect cautions_on_card(tab)
    == [about_top, "Beard shape: Goatee (13 mm) needs 7 weeks of growth. Part of it is bare today."]
      + about_fade
  expect read_card(tab, from: "Code:") == ["Code: M8Z-G42-222", "Hair code: G522-2TVG-4QD"]
}

test "the card is saved as a picture, which grows to hold what's on it" {
  set_time_limit(120s)
  tab = open_at("Card")
  tab.click("Save picture")
  go_to(tab, "Finish")
  tab.click("Hair wash")
  go_to(tab, "Card")
  tab.click("Save picture")

  [plain, washed] = tab.downloads() else panic("two pictures were saved")
  expect plain.name == "haircut-F7Z-M22-22Z.png" and plain.body[1..4] == "PNG".bytes

  // A PNG's width and height are at these places in its header.
  expect plain.body.be32(16) == 1080
  expect (washed.body.be32(20) else 0) > (plain.body.be32(20) else 0)
}

test "a blend with no tool in it says to leave the hair as it is, on the card and in the Hair step" {
  set_time_limit(120s)
  tab = open_at("Today")
  slide(tab, "Top", 6.0)
  slide(tab, "Sides and back", 3.0)
  go_to(tab, "Hair")
  slide(tab, "Top", 40.0)
  slide(tab, "Sides and back", 3.0)
  remove_guards(tab, ["#1 (3 mm)"])
  ladders = tab.texts(css(".ladder"))
  expect read_card(tab)[..8] == [
    "Top: Don't shorten (6 mm)",
    "Into the top: Leave as it is",
    "Sides and back: Don't shorten (3 mm)",
    "Fade: Mid: Razor → #0 → #½ → As it is",
    "Neckline: Natural",
    "Beard: Leave as it is",
    "Top: 40 mm needs 12 weeks of growth. Today it stays at 6 mm.",
    "Sides and back: The barber has no 3 mm guard, so it will be left as it is.",
  ]

  expect ladders[1] == "Into the top Leave as it is"
}

test "the card is dated the day that he gave his hair, by the device's calendar" {
  set_time_limit(120s)
  (pressed_at, date, next_visit) = each(
    ("2027-03-01T23:50:00+03:00", "1 March 2027", "15 March 2027"),
    ("2027-03-02T00:10:00+03:00", "2 March 2027", "16 March 2027"),
  )

  tab = open_blank_tab()
  tab.set_time_zone("Europe/Istanbul")

  // This language has a calendar of its own, which the card mustn't use.
  tab.set_language("fa-IR")
  wait((time.parse(pressed_at) else panic("it's a time")) - Clock.now())
  tab.visit("/")
  tab.click("Next")
  wait(20m)
  expect read_card(tab)[6..8] == ["Date: {date}", "Next visit: {next_visit}"]
}
