import test_tabs { BrowserTab, css, open_tab, wait }
import ../helpers { NoGraphics }
import ../state/easel { Graphics }

with test_tabs, Graphics = NoGraphics {}

const glass = "Turn the head"

fn angle(tab: BrowserTab) -> Text { tab.attribute(glass, "aria-valuenow") else "" }

test "the buttons and the arrow keys turn the head" {
  tab = open_tab("/")
  tab.click("Back")
  wait(2s)
  expect angle(tab) == "180"
  tab.click("Front")
  wait(2s)
  tab.press_in(glass, "left")
  expect angle(tab) == "345"
}

test "a drag turns the head until it's let go, or interrupted" {
  set_time_limit(120s)
  tab = open_tab("/")
  tab.point_at(glass, 200.0, 200.0)
  tab.pointer_down()
  tab.point_at(glass, 300.0, 200.0)
  tab.pointer_up()
  tab.point_at(glass, 250.0, 200.0)
  expect angle(tab) == "88"
  tab.finger_down(glass, 200.0, 200.0)
  tab.finger_move(glass, 150.0, 200.0)
  tab.cancel_touch()
  tab.point_at(glass, 300.0, 200.0)
  expect angle(tab) == "58"
}

test "the head keeps turning until it's stopped" {
  tab = open_tab("/")
  tab.click("Keep turning")
  wait(1s)
  tab.click("Keep turning")
  stopped_at = angle(tab)
  wait(1s)
  expect stopped_at != "28" and angle(tab) == stopped_at
}

test "a browser without WebGL is told why there's no head" {
  expect open_tab("/").has_text(css(".no-picture"), "it has no WebGL")
}
