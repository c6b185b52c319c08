import test_tabs { BrowserTab, css, open_tab, role, wait }
import ../helpers { NoGraphics, go_to, verdict }
import ../state/easel { Graphics }

with test_tabs, Graphics = NoGraphics {}

fn open_step(tab: BrowserTab) -> Text { tab.texts(css("[role=tab][aria-selected=true]")).join("") }

test "a code in a link gets no verdict before he has given his hair" {
  expect verdict(open_tab("/?code=765-233-224")) == ""
}

test "a card that's left open goes once his hair is 12 hours old" {
  set_time_limit(120s)
  tab = open_tab("/?code=VF5-2F2-224")
  tab.click("Next")
  expect verdict(tab) == "This cut needs 20 weeks of growth"
  go_to(tab, "Card")
  wait(11h)
  expect tab.texts(css(".card-text li")).last() == "Code: VF5-2F2-224"
  wait(2h)
  if each(false, true) { tab.reload() }
  expect open_step(tab) == "Today" and verdict(tab) == "" and tab.count(css("#card")) == 0
  expect tab.texts(css(".length strong")) == ["60 mm", "25 mm", "10 mm"]
  tab.click("Next")
  go_to(tab, "Card")
  expect tab.texts(css(".card-text li")).last() == "Code: VF5-2F2-224"
}
