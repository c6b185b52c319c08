import test_tabs { open_tab }
import ../helpers { NoGraphics, go_to, slide, verdict }
import ../state/easel { Graphics }

with test_tabs, Graphics = NoGraphics {}

test "a beard grows more slowly than hair" {
  tab = open_tab("/")
  go_to(tab, "Beard")
  slide(tab, "Beard", 22.0)
  expect verdict(tab) == "This cut needs 6 weeks of growth"
}

test "a clean shave has no shape to choose" {
  tab = open_tab("/")
  go_to(tab, "Beard")
  tab.click("Goatee")
  slide(tab, "Beard", 0.0)
  expect not tab.is_visible("Shape")
  slide(tab, "Beard", 3.0)
  expect tab.is_visible("Shape") and tab.is_checked("Goatee")
}
