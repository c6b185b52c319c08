import test_tabs { css, open_tab }
import ../helpers { NoGraphics, slide }
import ../state/easel { Graphics }

with test_tabs, Graphics = NoGraphics {}

test "each slider gives its length in millimetres and in fingers" {
  tab = open_tab("/")
  slide(tab, "Top", 80.0)
  slide(tab, "Beard", 1.5)
  expect tab.texts(css(".length strong")) == ["80 mm", "25 mm", "1.5 mm"]
  expect tab.texts(css(".length .hint"))
    == ["About four fingers wide", "About one finger wide", "Only a shadow"]
  tab.click("Türkçe")
  expect tab.texts(css(".length strong")) == ["80 mm", "25 mm", "1,5 mm"]
}

test "today's hair outlasts a reload, and isn't carried to the next visit" {
  tab = open_tab("/")
  slide(tab, "Top", 80.0)
  tab.click("Curly")
  tab.reload()
  expect tab.attribute("Top", "aria-valuetext") == "80 mm" and tab.is_checked("Curly")
  expect open_tab("/").attribute("Top", "aria-valuetext") == "60 mm"
}

test "the sliders still work when nothing can be saved" {
  tab = open_tab("/")
  tab.set_storage_full(true)
  slide(tab, "Top", 80.0)
  slide(tab, "Beard", 1.5)
  expect tab.texts(css(".length strong")) == ["80 mm", "25 mm", "1.5 mm"]
}

test "giving no beard for today brings no warning" {
  tab = open_tab("/")
  slide(tab, "Beard", 0.0)
  expect tab.texts(css(".length .hint"))[2] == "Bare skin"
}
