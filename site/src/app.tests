import test_tabs { css, open_tab }

test "a head is drawn on a clear background" with test_tabs {
  tab = open_tab("/")
  forehead = tab.color_at(css("canvas"), 300.0, 180.0)
  expect forehead.a == 255 and forehead.r > forehead.b
  expect tab.color_at(css("canvas"), 20.0, 20.0).a == 0
}
