import test_tabs { css, open_tab, wait }
import ../helpers { NoGraphics, give_faded_hair, go_to, long_enough, open_at, pick, slide, verdict }
import ../state/easel { Graphics }

with test_tabs, Graphics = NoGraphics {}

test "a cut that needs growth says how many weeks, for each area and for the whole" {
  tab = open_at("Hair")
  slide(tab, "Top", 60.0)
  expect verdict(tab) == long_enough
  expect tab.count(css(".verdict.must-wait")) == 0
  slide(tab, "Top", 70.0)
  expect verdict(tab) == "This cut needs 4 weeks of growth"
  slide(tab, "Sides and back", 45.0)
  expect verdict(tab) == "This cut needs 7 weeks of growth"
  expect tab.texts(css(".length .hint")) == [
    "70 mm needs 4 weeks of growth. Today it stays at 60 mm.",
    "45 mm needs 7 weeks of growth. Today it stays at 25 mm.",
  ]
  tab.click("Türkçe")
  expect verdict(tab) == "Bu kesim için 7 hafta uzatmak gerek"
}

test "correcting today's hair changes the verdict, and leaves the cut as it was" {
  tab = open_tab("/")
  expect verdict(tab) == ""
  tab.click("Next")
  go_to(tab, "Today")
  slide(tab, "Sides and back", 3.0)
  expect verdict(tab) == "This cut needs 1 week of growth"
  expect tab.count(css(".verdict.must-wait")) == 1
  go_to(tab, "Hair")
  expect tab.texts(css(".length strong")) == ["35 mm", "6 mm"]
}

test "a fade's shortest length is only asked for while there's a fade" {
  tab = open_at("Hair")
  tab.click("1.5 mm")
  tab.click("None")
  expect not tab.is_visible("Fade down to")
  tab.click("High")
  expect tab.is_visible("Fade down to") and tab.is_checked("1.5 mm")
}

test "choosing a neckline turns the head to show it" {
  tab = open_at("Hair")
  tab.click("Square")
  wait(2s)
  expect tab.attribute("Turn the head", "aria-valuenow") == "180"
}

test "a fade to the skin is said to hide the neckline" {
  tab = open_at("Hair")
  note = "With a fade this close, the neckline will hardly show."
  expect tab.is_visible(note)
  tab.click("3 mm")
  expect not tab.is_visible(note)
}

test "each slider is hatched from its own area's length today" {
  tab = open_at("Hair")
  for (label, notch) in [("Top", 18.0), ("Sides and back", 11.0)] {
    expect (tab.attribute(label, "style") else "").replace(" ", "")
      .contains("--available:{notch / 29.0}")
  }
}

test "a fade that starts longer than his last one's edge needs growth, and the step says why" {
  tab = open_tab("/")
  give_faded_hair(tab, 40.0, 10.0, "Mid", 0.0)
  pick(tab, :crop)
  go_to(tab, "Hair")
  expect verdict(tab) == long_enough and tab.count(css(".caution")) == 0
  tab.click("3 mm")
  expect verdict(tab) == "This cut needs 1 week of growth" and tab.count(css(".must-wait")) == 1
  expect tab.texts(css(".caution"))
    == ["Last fade: 3 mm needs 1 week of growth. Its shortest part is 0 mm today."]
  tab.click("Türkçe")
  expect tab.texts(css(".caution"))
    == ["Önceki geçiş: 3 mm için 1 hafta uzaması gerek. En kısa yeri bugün 0 mm."]
}
