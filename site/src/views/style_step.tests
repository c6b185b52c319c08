import test_tabs { css, open_tab }
import ../helpers { NoGraphics, give_faded_hair, go_to, open_at, slide, verdict }
import ../state/easel { Graphics }

with test_tabs, Graphics = NoGraphics {}

const chosen = ".gallery [aria-pressed='true']"

test "each style that needs growth says how much" {
  tab = open_tab("/")
  slide(tab, "Top", 50.0)
  slide(tab, "Sides and back", 10.0)
  go_to(tab, "Style")
  expect tab.texts(css(".gallery button")) == [
    "Buzz cut",
    "High and tight",
    "Crew cut",
    "French crop",
    "Side part +2 weeks",
    "Scissor cut +5 weeks",
    "Quiff +4 weeks",
    "Undercut +14 weeks",
    "Slick back +24 weeks",
  ]
  tab.click("Undercut +14 weeks")
  expect verdict(tab) == "This cut needs 14 weeks of growth"
}

test "a style sets the hair, and stays chosen until that's changed" {
  tab = open_at("Style")
  tab.click("Side part")
  expect tab.texts(css(chosen)) == ["Side part"]
  go_to(tab, "Hair")
  expect tab.texts(css(".length strong")) == ["55 mm", "13 mm"]
  expect ["To the side", "Taper", "3 mm", "Square"].all(choice => tab.is_checked(choice))
  tab.click("Round")
  go_to(tab, "Style")
  expect tab.count(css(chosen)) == 0
}

test "a style's wait counts the edge of his last fade" {
  tab = open_tab("/")
  give_faded_hair(tab, 40.0, 10.0, "Mid", 3.0)
  go_to(tab, "Style")
  expect tab.texts(css(".gallery button"))[..4]
    == ["Buzz cut +1 week", "High and tight", "Crew cut +3 weeks", "French crop"]
}
