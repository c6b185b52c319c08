import test_tabs { BrowserTab, css, open_tab }
import ../helpers { NoGraphics, go_to, open_at, slide }
import ../state/easel { Graphics }

with test_tabs, Graphics = NoGraphics {}

fn readout(tab: BrowserTab) -> Text { tab.texts(css(".readout :is(h2, dd)")).join(" | ") }

test "the lengths under the mirror go from today's hair, through the cut, to its growth" {
  tab = open_tab("/")
  expect readout(tab) == "Today, before the cut | 60 mm | 25 mm | 10 mm"
  tab.click("Next")
  expect readout(tab) == "Today, after the cut | 35 mm | 6 mm | 10 mm"
  go_to(tab, "Beard")
  slide(tab, "Beard", 3.0)
  expect readout(tab) == "Today, after the cut | 35 mm | 6 mm | 3 mm"
  tab.type("Weeks of growth", "1")
  expect readout(tab) == "Grown out for 1 week | 38 mm | 9 mm | 5 mm"
  tab.click(css(".ticks span", text: "8 wk"))
  expect readout(tab) == "Grown out for 8 weeks | 59 mm | 30 mm | 19 mm"
  tab.type("Weeks of growth", "-1")
  expect readout(tab) == "Today, before the cut | 60 mm | 25 mm | 10 mm"
}

test "a cut that's too long is shown at today's length, and grows from there" {
  tab = open_at("Hair")
  slide(tab, "Top", 150.0)
  expect readout(tab) == "Today, after the cut | 60 mm | 6 mm | 10 mm"
  tab.type("Weeks of growth", "4")
  expect readout(tab) == "Grown out for 4 weeks | 72 mm | 18 mm | 18 mm"
}

test "changing a length brings the mirror back to today" {
  tab = open_at("Today")
  tab.type("Weeks of growth", "5")
  slide(tab, "Beard", 13.0)
  expect readout(tab) == "Today, before the cut | 60 mm | 25 mm | 13 mm"
  go_to(tab, "Beard")
  tab.type("Weeks of growth", "5")
  slide(tab, "Beard", 6.0)
  expect readout(tab) == "Today, after the cut | 35 mm | 6 mm | 6 mm"
}
