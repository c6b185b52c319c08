// Restoring a cut and its hair, from the dialog and from a card's link.
import test_tabs { BrowserTab, css, open_tab, role }
import ../helpers {
  NoGraphics, copy_link, enter, go_to, long_enough, open_at, read_card, slide, start_new_customer,
  todays_hair, verdict,
}
import ../state/easel { Graphics }

with test_tabs, Graphics = NoGraphics {}

// This is 80 mm on top, 6 mm on the sides and a 3 mm moustache, with a high fade from 1.5 mm.
const sample = "R75-VD3-26Q"

fn top_length(tab: BrowserTab) -> Text? {
  go_to(tab, "Today")
  tab.click("Next")
  go_to(tab, "Hair")
  tab.attribute("Top", "aria-valuetext")
}

test "a code restores every length and choice, and leaves today's hair alone" {
  tab = open_tab("/")
  slide(tab, "Top", 70.0)
  go_to(tab, "Beard")
  slide(tab, "Beard", 10.0)
  enter(tab, "r75 vd3 26q")
  expect tab.count(role(:dialog)) == 0
  expect tab.texts(css(".length strong")) == ["70 mm", "25 mm", "10 mm"]
  expect verdict(tab) == "This cut needs 4 weeks of growth"
  go_to(tab, "Hair")
  expect tab.texts(css(".length strong")) == ["80 mm", "6 mm"]
  expect ["Up", "High", "1.5 mm", "Square"].all(choice => tab.is_checked(choice))
  go_to(tab, "Beard")
  expect tab.texts(css(".length strong")) == ["3 mm"] and tab.is_checked("Moustache")
  go_to(tab, "Finish")
  expect tab.is_checked("Ear flame")
}

test "a mistyped code is explained, and changes nothing" {
  tab = open_tab("/")
  enter(tab, "")
  expect tab.texts(css("form p")) == ["A code has nine letters and digits."]
  tab.type("The code on your card", "R57-VD3-26Q")
  expect tab.texts(css("form p")).is_empty()
  tab.click("Restore the cut")
  expect tab.texts(css("form p")) == ["That isn't a code. Check each character."]
  tab.click("Cancel")
  expect top_length(tab) == "35 mm"
}

test "a link restores its cut once, so a reload keeps later changes" {
  tab = open_tab("/?code={sample}")
  expect top_length(tab) == "80 mm"
  slide(tab, "Top", 50.0)
  tab.reload()
  expect top_length(tab) == "50 mm"
}

test "a damaged link says so" {
  tab = open_tab("/?code=R75-VD3")
  expect tab.is_visible("The code in this link is damaged.")
  expect top_length(tab) == "35 mm"
}

test "the card's link opens the same cut on another phone" {
  set_time_limit(120s)
  tab = open_tab("/")
  enter(tab, sample)
  tab.click("Next")
  go_to(tab, "Card")
  expect top_length(open_tab(copy_link(tab, "Copy link"), browser: "phone")) == "80 mm"
}

test "a code is restored if its hyphens have become en dashes or no-break spaces" {
  tab = open_tab("/")
  enter(tab, each("765–233–224", "765\u{a0}233\u{a0}224"))
  expect tab.count(role(:dialog)) == 0
  expect top_length(tab) == "6 mm"
  go_to(tab, "Beard")
  expect tab.texts(css(".length strong")) == ["3 mm"] and tab.is_checked("Lined up")
}

test "a code with Arabic digits or no-break hyphens is refused, and changes nothing" {
  set_time_limit(120s)
  tab = open_at("Style")
  enter(
    tab,
    each("\u{667}\u{666}Z-\u{662}\u{662}\u{663}-\u{662}\u{662}J", "76Z\u{2011}223\u{2011}22J"),
  )
  expect tab.texts(css("form p")) == ["A code has nine letters and digits."]
  tab.click("Cancel")
  expect read_card(tab).has("Code: F7Z-M22-22Z")
}

// A French crop on 1 March 2027, which is the day that a test starts on. It left 35, 6, Mid and 0.
const crop_hair = "F752-2TVG-4US"
const buzz_cut = "76Z-223-22J"

const estimate_line = "Estimated from your card of 1 March 2027, assuming you've had that cut. "
  + "If you haven't, change the lengths. Check them, and give your beard."

fn open_shaggy() -> BrowserTab {
  tab = open_tab("/")
  slide(tab, "Top", 90.0)
  slide(tab, "Beard", 25.0)
  tab.click("Next")
  tab
}

test "a hair code sets all of today's hair but the beard, and he then has to give it" {
  tab = open_shaggy()
  enter(tab, buzz_cut, hair: each(crop_hair, " f752–2tvg\u{a0}4us "))
  for _ in 0..2 {
    expect todays_hair(tab) == "35, 6, Mid, 0, 25" and verdict(tab) == ""
    expect tab.is_visible(estimate_line) and tab.is_disabled(role(:tab, "Card"))
    tab.reload()
  }

  slide(tab, "Beard", 22.0)
  expect verdict(tab) == "This cut needs 2 weeks of growth" and not tab.is_visible(estimate_line)
}

test "the dialog says which code is wrong, and changes nothing" {
  (cut, hair, faults) = each(
    (buzz_cut, "F852-2TVG-4US", "That isn't a hair code. Check each character."),
    (buzz_cut, "F572-2TVG-4US", "That isn't a hair code. Check each character."),
    (buzz_cut, "F752-2TV-4US", "A hair code has eleven or thirteen letters and digits."),
    (buzz_cut, "R7BF-D32T-VG4", "That isn't a hair code. Check each character."),
    ("76Z-223-22K", crop_hair, "That isn't a code. Check each character."),
    ("", crop_hair, "A code has nine letters and digits."),
    (
      crop_hair,
      buzz_cut,
      "That's the hair code. It goes in the second field. | That's the cut's code. It goes in the first field.",
    ),
  )

  tab = open_shaggy()
  visit = tab.stored(:tab, "visit")
  enter(tab, cut, hair: hair)
  expect tab.texts(css("form p")).join(" | ") == faults
  expect (tab.attribute("The code on your card", "aria-invalid") == "true") == (cut != buzz_cut)
  expect (tab.attribute("Hair code (optional)", "aria-invalid") == "true") == (hair != crop_hair)
  tab.click("Cancel")
  expect tab.stored(:tab, "visit") == visit and verdict(tab) == long_enough
}

test "a hair field that has only spaces in it is left out" {
  tab = open_shaggy()
  enter(tab, buzz_cut, hair: " \u{a0}")
  expect todays_hair(tab) == "90, 25, None, 25" and verdict(tab) != ""
}

test "a link whose hair code alone is damaged restores the cut, keeps his hair, and says so" {
  tab = open_shaggy()
  tab.visit("/?code={buzz_cut}&{each("h=F852-2TVG-4US", "h=F752-2T", "h=", "h")}")
  expect tab.has_text(css("[data-kind=error]"), "the hair code in this link is damaged")
  expect todays_hair(tab) == "90, 25, None, 25" and verdict(tab) != ""
  expect top_length(tab) == "6 mm"
}

test "a link whose cut's code is damaged or lost doesn't set his hair either" {
  tab = open_shaggy()
  visit = tab.stored(:tab, "visit")
  tab.visit("/?{each("code=76Z-223-22K&", "")}h={crop_hair}")
  expect tab.is_visible("The code in this link is damaged.") and tab.stored(:tab, "visit") == visit
}

test "a new customer isn't told of the last one's card" {
  tab = open_tab("/?code={buzz_cut}&h={crop_hair}")
  expect tab.is_visible(estimate_line)
  start_new_customer(tab)
  expect todays_hair(tab) == "60, 25, None, 10" and not tab.is_visible(estimate_line)
}

test "a long hair code fits its field on a small phone" {
  set_time_limit(120s)
  tab = open_tab("/")
  tab.resize(each(320, 360), 640)
  tab.click("Enter code")
  tab.type("Hair code (optional)", "R7BF-D32T-VG45J")
  expect not tab.overflows_horizontally(css("dialog, dialog input"))
}
