import test_tabs { BrowserTab, css, open_tab }
import ../helpers { NoGraphics, go_to, slide, verdict }
import ../state/easel { Graphics }

with test_tabs, Graphics = NoGraphics {}

// The card's lines from the beard's on, which are followed by any cautions and then the code.
fn end_of_card(tab: BrowserTab) -> List<Text> {
  go_to(tab, "Card")
  lines = tab.texts(css(".card-text li"))
  first = lines.find_where(line => line.starts_with("Beard:")) else panic("a card has a beard line")
  lines[first..]
}

fn set_todays_beard(tab: BrowserTab, millimetres: F64) {
  go_to(tab, "Today")
  slide(tab, "Beard", millimetres)
}

test "a beard grows more slowly than hair" {
  tab = open_tab("/")
  go_to(tab, "Beard")
  slide(tab, "Beard", 22.0)
  expect verdict(tab) == "This cut needs 6 weeks of growth"
}

test "a clean shave has no shape to choose" {
  tab = open_tab("/")
  go_to(tab, "Beard")
  tab.click("Goatee")
  slide(tab, "Beard", 0.0)
  expect not tab.is_visible("Shape")
  slide(tab, "Beard", 3.0)
  expect tab.is_visible("Shape") and tab.is_checked("Goatee")
}

test "a chosen beard outlasts a reload, and is waited for" {
  set_time_limit(120s)
  tab = open_tab("/")
  go_to(tab, "Beard")
  slide(tab, "Beard", 6.0)
  tab.click("Full")
  tab.reload()
  set_todays_beard(tab, 0.0)
  expect verdict(tab) == "This cut needs 3 weeks of growth"
  expect end_of_card(tab) == [
    "Beard: Don't shave",
    "Beard: 6 mm needs 3 weeks of growth. Today it stays at 0 mm.",
    "Code: F77-M22-22K",
  ]
}
