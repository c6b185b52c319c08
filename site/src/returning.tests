// A customer's first visit and his return, from end to end. A test starts on 1 March 2027.
import clock { FakeClock }
import test_tabs { BrowserTab, css, open_blank_tab, open_tab, wait }
import time
import ./helpers {
  NoGraphics, copy_link, enter, give_beard, give_faded_hair, go_to, long_enough, open_at, pick,
  read_card, remove_guards, slide, start_new_customer, todays_hair, verdict,
}
import ./state/easel { Graphics }

with test_tabs, Graphics = NoGraphics {}

const crop_link = "/?code=F7Z-M22-22Z&h=F752-2TVG-4US"

// Copies the card's link, and leaves.
fn link_from(tab: BrowserTab) -> Text {
  go_to(tab, "Card")
  link = copy_link(tab, "Copy link")
  tab.close()
  link
}

fn moment(text: Str) -> Moment { time.parse(text) else panic("a test's time is a real one") }

// Opens an address in a new browser. It's early, so that less than a whole day has to count as one.
fn return_on(date: Str, address: Str) -> BrowserTab {
  // The tab comes first, since a page's clock counts a wait twice if no tab had been opened yet.
  tab = open_blank_tab(browser: "return on {date}")
  wait(moment("{date}T00:30:00Z") - Clock.now())
  tab.visit(address)
  tab
}

test "a man with a grown-out French crop has the hair for another" {
  set_time_limit(120s)
  tab = open_tab("/")
  give_faded_hair(tab, 40.0, 10.0, "Mid", 3.0)
  pick(tab, :crop)
  expect verdict(tab) == long_enough
  expect read_card(tab, from: "Sides and back:") == [
    "Sides and back: Clipper #2 (6 mm)",
    "Fade: Mid: Razor → #0 → #½ → #1 → #2",
    "Neckline: Natural",
    "Beard: Leave as it is",
    "Date: 1 March 2027",
    "Next visit: 15 March 2027",
    "Code: F7Z-M22-22Z",
    "Hair code: F752-2TVG-4US",
  ]

  pick(tab, :high_and_tight)
  expect verdict(tab) == long_enough
  tab.reload()
  expect todays_hair(tab) == "40, 10, Mid, 3, 10"
  slide(tab, "Sides and back", 1.5)
  expect todays_hair(tab) == "40, 1.5, Mid, 1.5, 10"
}

test "a lower fade has to wait for the old one to grow out" {
  set_time_limit(120s)
  tab = open_tab("/")
  give_faded_hair(tab, 40.0, 10.0, "Mid", 3.0)
  pick(tab, :crew)
  expect verdict(tab) == "This cut needs 3 weeks of growth"
  expect read_card(tab, from: "Sides and back:") == [
    "Sides and back: Clipper #3 (10 mm)",
    "Fade: Low: #½ → #1 → #2 → #3",
    "Neckline: Natural",
    "Beard: Leave as it is",
    "Last fade: 10 mm needs 3 weeks of growth. Its shortest part is 3 mm today.",
    "Date: 1 March 2027",
    "Next visit: 22 March 2027",
    "Long enough on: 22 March 2027",
    "Code: D8Z-GA2-22S",
    "Hair code: D544-2TVG-4RR",
  ]

  (date, hair, judged) = each(
    ("2027-03-08", "25, 6, Low, 4.5, 10", "This cut needs 2 weeks of growth"),
    ("2027-03-22", "30, 10, None, 10", long_enough),
  )

  back = return_on(date, link_from(tab))
  expect todays_hair(back) == hair
  back.click("Next")
  expect verdict(back) == judged
}

// picture.tests has what the mirror and the card show of this.
test "a buzz cut leaves what remains of a skin fade" {
  set_time_limit(120s)
  tab = open_tab("/")
  give_faded_hair(tab, 40.0, 10.0, "Mid", 0.0)
  pick(tab, :buzz)
  expect verdict(tab) == "This cut needs 2 weeks of growth"
  expect tab.texts(css(".readout dd"))[1] == "4.5 mm"
  tab.type("Weeks of growth", "2")
  expect tab.texts(css(".readout dd"))[1] == "10.5 mm"
  card = read_card(tab)
  expect card.has("Next visit: 5 April 2027") and card.has("Long enough on: 15 March 2027")
  expect todays_hair(return_on("2027-03-08", link_from(tab))) == "6, 6, Mid, 3, 10"
}

test "a man who's back for his next visit only has to check his hair" {
  set_time_limit(120s)
  expect link_from(open_at("Card")) == crop_link
  tab = return_on("2027-03-15", crop_link)
  expect todays_hair(tab) == "40, 10, Mid, 6, 10" and verdict(tab) == ""
  expect tab.has_text(css(".desk footer"), "your card of 1 March 2027")
  tab.click("Next")
  expect verdict(tab) == long_enough
  expect read_card(tab, from: "Sides and back:")[4..7]
    == ["Date: 15 March 2027", "Next visit: 29 March 2027", "Code: F7Z-M22-22Z"]
  go_to(tab, "Today")
  slide(tab, "Top", 45.0)
  tab.reload()
  expect todays_hair(tab) == "45, 10, Mid, 6, 10" and verdict(tab) == long_enough
}

test "a link says that it assumes the card's cut, on the card's own day and later" {
  set_time_limit(120s)
  (days, hair) = each((0, "35, 6, Mid, 0, 10"), (14, "40, 10, Mid, 6, 10"))
  link = link_from(open_at("Card"))
  tab = open_blank_tab(browser: "phone")
  wait(days * 24h)
  tab.visit(link)
  expect todays_hair(tab) == hair and verdict(tab) == ""
  expect tab.texts(css(".desk footer p")) == [
    "Estimated from your card of 1 March 2027, assuming you've had that cut. "
      + "If you haven't, change the lengths. Check them, and give your beard.",
  ]

  tab.click("Türkçe")
  expect tab.texts(css(".desk footer p")) == [
    "1 Mart 2027 tarihli karta göre, o kesimi yaptırdığınız varsayılarak tahmin edildi. "
      + "Yaptırmadıysanız ölçüleri değiştirin. Ölçüleri kontrol edip sakalınızı girin.",
  ]
}

test "a link's hair has grown by the whole weeks since its card" {
  (date, hair) = each(
    ("2027-03-07", "35, 6, Mid, 0, 10"),
    ("2027-03-14", "35, 6, Mid, 3, 10"),
    ("2028-03-01", "150, 150, None, 10"),
  )

  expect todays_hair(return_on(date, crop_link)) == hair
}

test "a card from the future adds no growth"
    with Clock = FakeClock { ms: moment("2027-02-28T09:00:00Z").ms() } {
  tab = open_tab(crop_link)
  expect todays_hair(tab) == "35, 6, Mid, 0, 10"
  tab.click("Next")
  expect read_card(tab).has("Date: 28 February 2027")
}

test "a man who's growing his hair is long enough on the day that his card says" {
  set_time_limit(120s)
  tab = open_at("Style")
  pick(tab, :slick_back)
  expect verdict(tab) == "This cut needs 20 weeks of growth"
  card = read_card(tab)
  expect card[card.size - 4..] == [
    "Next visit: 5 April 2027",
    "Long enough on: 19 July 2027",
    "Code: VFZ-2E2-22J",
    "Hair code: MD22-2TVG-442",
  ]

  tab.close()
  (date, hair_code, hair, judged) = each(
    ("2027-04-05", "md22-2tvg-442", "75, 40, None, 10", "This cut needs 15 weeks of growth"),
    ("2027-07-19", "md22-2tvg-442", "120, 80, None, 10", long_enough),
    ("2027-07-19", "", "60, 25, None, 10", "This cut needs 20 weeks of growth"),
  )

  back = return_on(date, "/")
  enter(back, "vfz-2e2-22j", hair: hair_code)
  expect todays_hair(back) == hair
  back.click("Next")
  expect verdict(back) == judged
}

test "a missing guard changes the hair code, and not the cut's" {
  set_time_limit(120s)
  tab = open_at("Hair")
  remove_guards(tab, ["#2 (6 mm)"])
  link = link_from(tab)
  expect link == "/?code=F7Z-M22-22Z&h=F852-2TVG-4VU"
  expect todays_hair(return_on("2027-03-15", link)) == "40, 16, Mid, 6, 10"
}

test "a week has passed at midnight, by the device's calendar" {
  (opened_at, hair) = each(
    ("2027-03-07T23:55:00+03:00", "35, 6, Mid, 0, 10"),
    ("2027-03-08T00:05:00+03:00", "35, 6, Mid, 3, 10"),
  )

  tab = open_blank_tab()
  tab.set_time_zone("Europe/Istanbul")
  wait(moment(opened_at) - Clock.now())
  tab.visit(crop_link)
  expect todays_hair(tab) == hair
}

test "a tab that has been open for a fortnight grows the hair to the day that the code is typed" {
  tab = open_tab("/")
  wait(14 * 24h)
  enter(tab, "F7Z-M22-22Z", hair: "F752-2TVG-4US")
  expect todays_hair(tab) == "40, 10, Mid, 6, 10"
}

type Habit = follows_link | types_codes | reloads

// Comes back with the card that `last` has, in a new browser.
fn come_back(last: BrowserTab, date: Str, habit: Habit = :follows_link) -> BrowserTab {
  if habit == :reloads { last.reload() }
  link = link_from(last)
  if habit != :types_codes { return return_on(date, link) }
  (cut_code, hair_code) = link.replace("/?code=", "").cut_text("&h=")
  tab = return_on(date, "/")
  enter(tab, cut_code, hair: hair_code else "")
  tab
}

// Picks an Undercut on 1 March, and keeps each Next visit up to 26 April.
fn grow_undercut(habit: Habit = :follows_link) -> BrowserTab {
  var tab = open_at("Style")
  pick(tab, :undercut)
  card = read_card(tab)
  expect card[card.size - 3..]
    == ["Long enough on: 10 May 2027", "Code: S5Z-UE2-222", "Hair code: M563-2TVG-4Z2"]
  visits = [("03-15", 65, 9), ("03-29", 70, 7), ("04-12", 75, 5), ("04-26", 80, 4)]
  for (day, top, weeks) in visits {
    tab = come_back(tab, "2027-{day}", habit: habit)
    expect todays_hair(tab) == "{top}, 6, None, 10"
    tab.click("Next")
    expect verdict(tab) == "This cut needs {weeks} weeks of growth"
    expect read_card(tab)[0] == "Top: Don't shorten ({top} mm), swept back"
  }

  tab
}

test "a man who keeps every Next visit is long enough on the day that his first card said" {
  set_time_limit(240s)
  habit = each(Habit.all)
  tab = come_back(grow_undercut(habit: habit), "2027-05-10", habit: habit)
  expect todays_hair(tab) == "90, 6, None, 10"
  tab.click("Next")
  expect verdict(tab) == long_enough
  expect read_card(tab)[0] == "Top: Scissors, leaving 90 mm, swept back"
}

test "moving Today's top or cutting it ends its estimate, and moving the sides doesn't" {
  set_time_limit(240s)
  tab = grow_undercut()
  (step, slider, lengths, top_line, top) = each(
    ("Today", "Top", [75.0, 80.0], "Don't shorten (80 mm)", 80),
    ("Hair", "Top", [80.0, 80.0], "Scissors, leaving 80 mm", 80),
    ("Today", "Sides and back", [10.0, 10.0], "Don't shorten (80 mm)", 90),
  )

  go_to(tab, step)
  for length in lengths { slide(tab, slider, length) }
  expect read_card(tab)[0] == "Top: {top_line}, swept back"
  expect todays_hair(come_back(tab, "2027-05-10")) == "{top}, 6, None, 10"
}

test "a Slick back is long enough on its day too, with a visit every five weeks" {
  set_time_limit(120s)
  var tab = open_at("Style")
  pick(tab, :slick_back)
  for (day, top) in [("04-05", 75), ("05-10", 90), ("06-14", 100), ("07-19", 120)] {
    tab = come_back(tab, "2027-{day}")
    expect todays_hair(tab).starts_with("{top}, ")
    tab.click("Next")
    expect (verdict(tab) == long_enough) == (day == "07-19")
  }
}

test "sides that aren't shortened keep their estimate, while a top that's cut doesn't" {
  set_time_limit(120s)
  var tab = open_tab("/")
  slide(tab, "Top", 100.0)
  slide(tab, "Sides and back", 80.0)
  go_to(tab, "Hair")
  slide(tab, "Top", 100.0)
  slide(tab, "Sides and back", 100.0)
  expect read_card(tab).has("Code: TTZ-M22-22K")
  for (day, hair) in [("03-15", "100, 80, Mid, 6, 10"), ("03-29", "100, 90, Mid, 6, 10")] {
    tab = come_back(tab, "2027-{day}")
    expect todays_hair(tab) == hair
    tab.click("Next")
  }
}

test "visits ten days apart each lose their odd days, which the first card's link doesn't" {
  set_time_limit(120s)
  var tab = open_at("Style")
  pick(tab, :undercut)
  go_to(tab, "Card")
  first_link = copy_link(tab, "Copy link")
  visits = [
    ("03-11", 60, "M5BD-732T-VGEZM"),
    ("03-21", 65, "N5B9-732T-VGR8P"),
    ("03-31", 65, "N5BF-732T-VH3SB"),
  ]

  for (day, top, hair_code) in visits {
    tab = come_back(tab, "2027-{day}")
    expect todays_hair(tab) == "{top}, 6, High, 3, 10"
    tab.click("Next")
    expect read_card(tab).last() == "Hair code: {hair_code}"
  }

  expect todays_hair(open_tab(first_link, browser: "phone")) == "70, 13, High, 10, 10"
}

// On 15 March the sides have 86 mm and the edge 81. Going on from 86 would give 90 on 29 March.
test "when the edge catches up on the scale, the sides go on from the edge's estimate" {
  set_time_limit(120s)
  var tab = open_tab("/")
  give_faded_hair(tab, 100.0, 80.0, "Mid", 75.0)
  go_to(tab, "Hair")
  slide(tab, "Top", 100.0)
  slide(tab, "Sides and back", 100.0)
  tab.click("None")
  expect read_card(tab, from: "Code:") == ["Code: TTZ-222-229", "Hair code: TR5Q-2TVG-4EX"]
  for (day, sides) in [("03-15", 80), ("03-29", 80), ("04-05", 90)] {
    tab = come_back(tab, "2027-{day}")
    expect todays_hair(tab) == "100, {sides}, None, 10"
    tab.click("Next")
    if day == "03-15" { expect read_card(tab).last() == "Hair code: TR77-922T-VGJNE" }
  }
}

test "an estimate carries a top to the end of the scale" {
  set_time_limit(120s)
  var tab = open_tab("/")
  slide(tab, "Top", 140.0)
  go_to(tab, "Hair")
  slide(tab, "Top", 150.0)
  expect read_card(tab, from: "Code:") == ["Code: Y7Z-M22-22H", "Hair code: X752-2TVG-4B9"]

  tab = come_back(tab, "2027-03-15")
  expect todays_hair(tab) == "140, 10, Mid, 6, 10"
  tab.click("Next")
  expect verdict(tab) == "This cut needs 4 weeks of growth"
  expect read_card(tab).last() == "Hair code: X7AK-722T-VGJNY"

  tab = come_back(tab, "2027-03-29")
  expect todays_hair(tab) == "150, 10, Mid, 6, 10"
  tab.click("Next")
  expect verdict(tab) == long_enough
  card = read_card(tab)
  expect card[0] == "Top: Scissors, leaving 150 mm, combed forward"
  expect card.last() == "Hair code: Y752-2TVG-Z9E"
}

test "the top keeps its estimate through changes to the rest of Today, and a cut's code alone" {
  set_time_limit(120s)
  tab = return_on("2027-03-15", "/?code=S5Z-UE2-222&h=M563-2TVG-4Z2")
  tab.click("Mid")
  slide(tab, "Its shortest part", 3.0)
  give_beard(tab, 13.0, "Goatee")
  enter(tab, "S5Z-UE2-222")
  card = read_card(tab)
  expect card[0] == "Top: Don't shorten (65 mm), swept back"
  expect card.last() == "Hair code: N5B9-732T-VGJ2J"
}

test "a new customer's card has nothing of the last one's estimate" {
  set_time_limit(120s)
  tab = return_on("2027-03-15", "/?code=S5Z-UE2-222&h=M563-2TVG-4Z2")
  start_new_customer(tab)
  tab.click("Next")
  pick(tab, :undercut)
  expect read_card(tab).last() == "Hair code: M563-2TVG-JF4"
}
