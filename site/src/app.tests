import test_tabs { css, open_tab }
import ./helpers { NoGraphics }

with test_tabs, Graphics = NoGraphics {}

test "the page speaks Turkish when it's asked to, and remembers that" {
  tab = open_tab("/")
  expect tab.texts(css("h1")) == ["Haircut Card"]
  tab.click("Türkçe")
  tab.reload()
  expect tab.texts(css("h1")) == ["Tıraş Kartı"]
  expect tab.attribute(css("main"), "lang") == "tr"
}
