import test_tabs { BrowserTab, css, open_tab, role }
import ../helpers { NoGraphics, enter, go_to, slide, verdict }
import ../state/easel { Graphics }

with test_tabs, Graphics = NoGraphics {}

// This is 80 mm on top, 6 mm on the sides and a 3 mm moustache, with a high fade from 1.5 mm.
const sample = "R75-VD3-26Q"

fn top_length(tab: BrowserTab) -> Text? {
  go_to(tab, "Today")
  tab.click("Next")
  go_to(tab, "Hair")
  tab.attribute("Top", "aria-valuetext")
}

test "a code restores every length and choice, and leaves today's hair alone" {
  tab = open_tab("/")
  slide(tab, "Top", 70.0)
  go_to(tab, "Beard")
  slide(tab, "Beard", 10.0)
  enter(tab, "r75 vd3 26q")
  expect tab.count(role(:dialog)) == 0
  expect tab.texts(css(".length strong")) == ["70 mm", "25 mm", "10 mm"]
  expect verdict(tab) == "This cut needs 4 weeks of growth"
  go_to(tab, "Hair")
  expect tab.texts(css(".length strong")) == ["80 mm", "6 mm"]
  expect ["Up", "High", "1.5 mm", "Square"].all(choice => tab.is_checked(choice))
  go_to(tab, "Beard")
  expect tab.texts(css(".length strong")) == ["3 mm"] and tab.is_checked("Moustache")
  go_to(tab, "Finish")
  expect tab.is_checked("Ear flame")
}

test "a mistyped code is explained, and changes nothing" {
  tab = open_tab("/")
  enter(tab, "")
  expect tab.texts(css("form p")) == ["A code has nine letters and digits."]
  tab.type("The code on your card", "R57-VD3-26Q")
  expect tab.texts(css("form p")).is_empty()
  tab.click("Restore the cut")
  expect tab.texts(css("form p")) == ["That isn't a code. Check each character."]
  tab.click("Cancel")
  expect top_length(tab) == "35 mm"
}

test "a link restores its cut once, so a reload keeps later changes" {
  tab = open_tab("/?code={sample}")
  expect top_length(tab) == "80 mm"
  slide(tab, "Top", 50.0)
  tab.reload()
  expect top_length(tab) == "50 mm"
}

test "a damaged link says so" {
  tab = open_tab("/?code=R75-VD3")
  expect tab.is_visible("The code in this link is damaged.")
  expect top_length(tab) == "35 mm"
}

test "the card's link opens the same cut on another phone" {
  set_time_limit(120s)
  tab = open_tab("/")
  enter(tab, sample)
  tab.click("Next")
  go_to(tab, "Card")
  tab.click("Copy link")
  (_, query) = (tab.copied() else "").cut('?')
  expect top_length(open_tab("/?{query else ""}", browser: "phone")) == "80 mm"
}

test "a code is restored if its hyphens have become en dashes or no-break spaces" {
  tab = open_tab("/")
  enter(tab, each("765–233–224", "765\u{a0}233\u{a0}224"))
  expect tab.count(role(:dialog)) == 0
  expect top_length(tab) == "6 mm"
  go_to(tab, "Beard")
  expect tab.texts(css(".length strong")) == ["3 mm"] and tab.is_checked("Lined up")
}
