import test_tabs { BrowserTab, css }
import ../helpers { NoGraphics, open_at, remove_guards, slide }
import ../state/easel { Graphics }

with test_tabs, Graphics = NoGraphics {}

fn ladder(tab: BrowserTab, title: Str) -> Text {
  tab.texts(css("ol[aria-label='{title}'] li")).join(", ")
}

test "the blends list their guards from the hairline up" {
  tab = open_at("Hair")
  expect ladder(tab, "Fade") == "Razor 0 mm, #0 0.5 mm, #½ 1.5 mm, #1 3 mm, #2 6 mm"
  expect ladder(tab, "Into the top") == "#2 6 mm, #3 10 mm, #5 16 mm, Scissors 35 mm"
  expect tab.count(css(".caution")) == 0
}

test "guards that the barber hasn't got are never used, for this customer or the next" {
  remove_guards(open_at("Hair"), ["#1 (3 mm)", "#2 (6 mm)", "#5 (16 mm)"])
  tab = open_at("Hair")
  expect ladder(tab, "Fade") == "Razor 0 mm, #0 0.5 mm, #½ 1.5 mm, #1½ 4.5 mm, #3 10 mm"
  expect ladder(tab, "Into the top") == "#3 10 mm, #4 13 mm, #6 19 mm, Scissors 35 mm"
  expect tab.texts(css(".caution")) == [
    "The barber has no 6 mm guard, so it will be 10 mm.",
    "No guard between 1.5 mm and 4.5 mm, so a line may show.",
    "No guard between 4.5 mm and 10 mm, so a line may show.",
  ]
}

test "a fade that can't be made says why" {
  tab = open_at("Hair")
  tab.click("4.5 mm")
  slide(tab, "Sides and back", 3.0)
  expect ladder(tab, "Fade") == ""
  expect tab.texts(css(".caution")) == ["At 3 mm, the sides are too short to fade down to 4.5 mm."]
}

test "a fade that has no guard to start from says so" {
  tab = open_at("Hair")
  tab.click("4.5 mm")
  remove_guards(tab, ["#1½ (4.5 mm)"])
  expect ladder(tab, "Fade") == ""
  expect tab.texts(css(".caution")) == ["The barber has no 4.5 mm guard, so there's no fade."]
}

test "a fade starts longer if its first guard is missing" {
  tab = open_at("Hair")
  tab.click("1.5 mm")
  remove_guards(tab, ["#½ (1.5 mm)"])
  expect ladder(tab, "Fade") == "#1 3 mm, #2 6 mm"
  expect tab.texts(css(".caution"))
    == ["The barber has no 1.5 mm guard, so the fade starts at 3 mm."]
}

test "a top that's cut below the sides is warned of" {
  tab = open_at("Hair")
  slide(tab, "Top", 6.0)
  expect tab.count(css(".caution")) == 0
  slide(tab, "Top", 4.5)
  expect ladder(tab, "Into the top") == ""
  expect tab.texts(css(".caution"))
    == ["The top will be shorter than the sides, which leaves a step."]
}

test "two tabs that each take out a guard keep both changes" {
  (first, second) = (open_at("Hair"), open_at("Hair"))
  first.click("Barber's guards")
  second.click("Barber's guards")
  first.click("#3 (10 mm)")
  second.click("#5 (16 mm)")
  first.press("escape")
  expect ladder(first, "Into the top") == "#2 6 mm, #4 13 mm, #6 19 mm, Scissors 35 mm"
}
