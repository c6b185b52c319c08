import test_tabs { BrowserTab, css, open_tab }
import ../helpers {
  NoGraphics, copy_link, go_to, open_at, read_card, remove_guards, slide, verdict,
}
import ../state/easel { Graphics }

with test_tabs, Graphics = NoGraphics {}

const guards: [Str; 10] = [
  "#½ (1.5 mm)", "#1 (3 mm)", "#1½ (4.5 mm)", "#2 (6 mm)", "#3 (10 mm)", "#4 (13 mm)", "#5 (16 mm)",
  "#6 (19 mm)", "#7 (22 mm)", "#8 (25 mm)",
]

// The address that's copied in a shop that lacks these guards.
fn link_without(lacking: [Str]) -> Text {
  tab = open_at("Hair", browser: "shop")
  tab.click("Barber's guards")
  for guard in lacking { tab.click(guard) }
  copy_link(tab, "Copy shop link")
}

fn unticked(tab: BrowserTab) -> List<Str> {
  go_to(tab, "Hair")
  tab.click("Barber's guards")
  found = guards.filter(guard => not tab.is_checked(guard))
  tab.click("Done")
  found
}

test "the shop's link brings its guards to his phone, in place of any that it had" {
  set_time_limit(120s)
  link = link_without(["#½ (1.5 mm)", "#5 (16 mm)"])
  remove_guards(open_at("Hair"), ["#1 (3 mm)"])
  tab = open_tab(link)
  expect tab.is_visible("The barber's guards are set.")
  tab.click("Next")
  expect unticked(tab) == ["#½ (1.5 mm)", "#5 (16 mm)"]
  card = read_card(tab)
  expect card.has("Into the top: #2 → #3 → #4 → #6 → Scissors")
  expect card.has("Fade: Mid: Razor → #0 → #1 → #2")
  expect card.has("No guard between 0.5 mm and 3 mm, so a line may show.")

  // He can still change them, and a reload doesn't open the link again.
  go_to(tab, "Hair")
  tab.click("Barber's guards")
  tab.click("#5 (16 mm)")
  tab.reload()
  expect unticked(tab) == ["#½ (1.5 mm)"]

  tab.visit(link[..link.size - 1])
  expect tab.is_visible("This shop link is damaged, so the guards haven't changed.")
  expect unticked(tab) == ["#½ (1.5 mm)"]
}

test "a link carries a shop that has all of the guards, some of them or none" {
  lacking = guards[..each(0, 1, 9, 10)]
  remove_guards(open_at("Hair"), ["#1 (3 mm)"])
  tab = open_tab(link_without(lacking))
  tab.click("Next")
  expect unticked(tab) == lacking
}

test "a shop link leaves his visit as it was, and doesn't give his hair for him" {
  link = link_without(["#8 (25 mm)"])
  tab = open_tab(link)
  expect tab.has_text(css(".desk footer"), "Today's hair comes first.")
  slide(tab, "Top", 70.0)
  go_to(tab, "Hair")
  slide(tab, "Top", 80.0)
  visit = tab.stored(:tab, "visit")
  tab.visit(link)
  expect tab.stored(:tab, "visit") == visit and verdict(tab) == "This cut needs 4 weeks of growth"
}

test "a link that's cut short anywhere is said to be damaged, and changes nothing" {
  link = link_without(["#8 (25 mm)"])
  remove_guards(open_at("Hair"), ["#1 (3 mm)"])
  tab = open_tab(link[..each("/?g".size..link.size)])
  expect tab.is_visible("This shop link is damaged, so the guards haven't changed.")
  tab.click("Next")
  expect unticked(tab) == ["#1 (3 mm)"]
}

test "a link that has both the guards and a code brings both" {
  tab = open_at("Hair", address: "{link_without(["#8 (25 mm)"])}&code=765-233-224")
  expect tab.texts(css(".length strong")) == ["6 mm", "4.5 mm"] and unticked(tab) == ["#8 (25 mm)"]
}
