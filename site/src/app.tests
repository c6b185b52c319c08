import test_tabs { css, open_tab, wait }
import ./helpers {
  NoGraphics, copy_link, give_faded_hair, go_to, long_enough, read_card, remove_guards, slide,
  start_new_customer, todays_hair, verdict,
}

with test_tabs, Graphics = NoGraphics {}

test "the page speaks Turkish when it's asked to, and remembers that" {
  tab = open_tab("/")
  expect tab.texts(css("h1")) == ["Haircut Card"]
  tab.click("Türkçe")
  tab.reload()
  expect tab.texts(css("h1")) == ["Tıraş Kartı"]
  expect tab.attribute(css("main"), "lang") == "tr"
}

test "a new customer starts afresh once that's confirmed, with the barber's guards kept" {
  tab = open_tab("/")
  slide(tab, "Top", 90.0)
  go_to(tab, "Beard")
  slide(tab, "Beard", 3.0)
  go_to(tab, "Hair")
  slide(tab, "Top", 80.0)
  remove_guards(tab, ["#2 (6 mm)"])
  tab.click("New customer")
  tab.click("Cancel")
  expect tab.texts(css(".readout dd")) == ["80 mm", "10 mm", "3 mm"]
  start_new_customer(tab)
  expect tab.texts(css(".readout dd")) == ["60 mm", "25 mm", "10 mm"]
  tab.click("Next")
  expect tab.texts(css(".readout dd")) == ["35 mm", "10 mm", "10 mm"]
}

test "every step fits a small phone, in both languages" {
  set_time_limit(120s)
  tab = open_tab(each("/?code=R75-VD3-26Q", "/?code=R75-VD3-26Q&h=F752-2TVG-4US"))
  tab.click("Dismiss")
  tab.resize(360, 640)
  expect not tab.overflows_horizontally(css("html, main, .scroller, .desk footer"))
  tab.click("Next")
  for switch in ["Türkçe", "English"] {
    tab.click(switch)
    for place in 1..=6 {
      tab.click(css("[role=tab]:nth-of-type({place})"))
      expect not tab.overflows_horizontally(css("html, main, .scroller, .choices label"))
    }
  }
}

test "a link's notice doesn't cover Next, or the line that asks for today's hair" {
  set_time_limit(120s)
  (width, height) = each((1280, 800), (360, 640))
  tab = open_tab(each("/?code=R75-VD3-26Q", "/?code=R75-VD3-26Q&h=F752-2TVG-4US"))
  tab.resize(width, height)
  wait(1s)
  notice = tab.bounding_box(css("[data-kind=success]"))
  expect not notice.overlaps(tab.bounding_box(css(".desk footer")))
}

test "on a small phone, all of an estimate's line shows, and the sliders and Next can be reached" {
  set_time_limit(120s)
  (switches, sliders, next) = each(
    (0, ["Top", "Sides and back", "Its shortest part", "Beard"], "Next"),
    (1, ["Üst", "Yanlar ve arka", "En kısa yeri", "Sakal"], "İleri"),
  )

  tab = open_tab("/?code=F7Z-M22-22Z&h=F752-2TVG-4US")
  tab.resize(360, 640)
  for _ in 0..switches { tab.click("Türkçe") }
  wait(1s)
  (line, step) = (tab.bounding_box(css(".desk footer p")), tab.bounding_box(css("#step")))
  expect line.y >= step.y + step.height and line.y + line.height <= 640.0
  expect not tab.overflows_horizontally(css("html, .desk footer"))
  expect not tab.bounding_box(css("[data-kind=success]")).overlaps(tab.bounding_box(css(".desk")))
  for label in sliders {
    slider = css("input[aria-label='{label}']")
    tab.hover(slider)
    box = tab.bounding_box(slider)

    // A step scrolls by whole pixels.
    expect (box.y - step.y).round() >= 0.0
      and (step.y + step.height - box.y - box.height).round() >= 0.0
  }

  tab.click(next)
  expect tab.count(css(".verdict")) == 1
}

test "clicking and typing at random never breaks the page" {
  set_time_limit(120s)
  open_tab("/").run_random_steps(80)
}

test "README.md's example runs as shown" {
  set_time_limit(120s)
  tab = open_tab("/")
  give_faded_hair(tab, 40.0, 10.0, "Mid", 3.0)
  tab.click("Next")
  tab.click("Crew cut +3 weeks")
  expect verdict(tab) == "This cut needs 3 weeks of growth"
  tab.click("French crop")
  expect verdict(tab) == long_enough
  expect read_card(tab) == [
    "Top: Scissors, leaving 35 mm, combed forward",
    "Into the top: #2 → #3 → #5 → Scissors",
    "Sides and back: Clipper #2 (6 mm)",
    "Fade: Mid: Razor → #0 → #½ → #1 → #2",
    "Neckline: Natural",
    "Beard: Leave as it is",
    "Date: 1 March 2027",
    "Next visit: 15 March 2027",
    "Code: F7Z-M22-22Z",
    "Hair code: F752-2TVG-4US",
  ]

  link = copy_link(tab, "Copy link")
  tab.close()
  wait(14 * 24h)
  expect todays_hair(open_tab(link)) == "40, 10, Mid, 6, 10"
}
