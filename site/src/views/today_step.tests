import test_tabs { css, open_tab, role }
import ../helpers { NoGraphics, give_faded_hair, slide, start_new_customer, todays_hair }
import ../state/easel { Graphics }

with test_tabs, Graphics = NoGraphics {}

test "each slider gives its length in millimetres and in fingers" {
  tab = open_tab("/")
  slide(tab, "Top", 80.0)
  slide(tab, "Beard", 1.5)
  expect tab.texts(css(".length strong")) == ["80 mm", "25 mm", "1.5 mm"]
  expect tab.texts(css(".length .hint"))
    == ["About four fingers wide", "About one finger wide", "Only a shadow"]
  tab.click("Türkçe")
  expect tab.texts(css(".length strong")) == ["80 mm", "25 mm", "1,5 mm"]
}

test "today's hair outlasts a reload, and isn't carried to the next visit" {
  tab = open_tab("/")
  slide(tab, "Top", 80.0)
  tab.click("Curly")
  tab.reload()
  expect tab.attribute("Top", "aria-valuetext") == "80 mm" and tab.is_checked("Curly")
  expect open_tab("/").attribute("Top", "aria-valuetext") == "60 mm"
}

test "the sliders still work when nothing can be saved" {
  tab = open_tab("/")
  tab.set_storage_full(true)
  slide(tab, "Top", 80.0)
  slide(tab, "Beard", 1.5)
  expect tab.texts(css(".length strong")) == ["80 mm", "25 mm", "1.5 mm"]
}

test "giving no beard for today brings no warning" {
  tab = open_tab("/")
  slide(tab, "Beard", 0.0)
  expect tab.texts(css(".length .hint"))[2] == "Bare skin"
}

test "a last fade adds a slider that starts at 0, and the sides become the hair above it" {
  tab = open_tab("/")
  expect todays_hair(tab) == "60, 25, None, 10"
  tab.click("Mid")
  expect todays_hair(tab) == "60, 25, Mid, 0, 10"
  expect tab.texts(css(".length .hint"))[1..3]
    == ["The hair above the fade: About one finger wide", "Bare skin"]
  slide(tab, "Its shortest part", 3.0)
  tab.click("Taper")
  expect todays_hair(tab) == "60, 25, Taper, 3, 10"
  tab.click("None")
  tab.click("High")
  expect todays_hair(tab) == "60, 25, High, 0, 10"
  tab.click("Türkçe")
  expect tab.is_visible("Önceki geçişiniz")
    and tab.attribute("En kısa yeri", "aria-valuetext") == "0 mm"
}

test "the edge can't pass the sides, which push it down" {
  tab = open_tab("/")
  give_faded_hair(tab, 40.0, 10.0, "Mid", 3.0)
  slide(tab, "Sides and back", 1.5)
  expect todays_hair(tab) == "40, 1.5, Mid, 1.5, 10"
  expect tab.texts(css(".length .hint"))[2] == "As long as the sides, so it counts as no fade"
  slide(tab, "Sides and back", 10.0)
  expect todays_hair(tab) == "40, 10, Mid, 1.5, 10"

  // The second time, nothing changes but the slider, which has to spring back.
  for _ in 0..2 {
    slide(tab, "Its shortest part", 25.0)
    expect todays_hair(tab) == "40, 10, Mid, 10, 10" and tab.value("Its shortest part") == "6"
  }
}

test "the last fade outlasts a reload, and a new customer has none" {
  tab = open_tab("/")
  give_faded_hair(tab, 40.0, 10.0, "Mid", 3.0)
  tab.reload()
  expect todays_hair(tab) == "40, 10, Mid, 3, 10"
  start_new_customer(tab)
  expect todays_hair(tab) == "60, 25, None, 10"
}

test "the edge's slider gives today's hair, as the others do" {
  tab = open_tab("/")
  tab.click("Mid")
  expect tab.is_disabled(role(:tab, "Card"))
  slide(tab, "Its shortest part", 3.0)
  expect tab.is_enabled(role(:tab, "Card"))
}
