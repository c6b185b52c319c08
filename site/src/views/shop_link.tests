import test_tabs { BrowserTab, css, open_tab }
import ../helpers { NoGraphics, go_to, open_at, remove_guards }
import ../state/easel { Graphics }

with test_tabs, Graphics = NoGraphics {}

const guards: [Str; 10] = [
  "#½ (1.5 mm)", "#1 (3 mm)", "#1½ (4.5 mm)", "#2 (6 mm)", "#3 (10 mm)", "#4 (13 mm)", "#5 (16 mm)",
  "#6 (19 mm)", "#7 (22 mm)", "#8 (25 mm)",
]

// The address that's copied in a shop that lacks these guards.
fn link_without(lacking: [Str]) -> Text {
  tab = open_at("Hair", browser: "shop")
  tab.click("Barber's guards")
  for guard in lacking { tab.click(guard) }
  tab.click("Copy shop link")
  (_, query) = (tab.copied() else "").cut('?')
  "/?{query else ""}"
}

fn unticked(tab: BrowserTab) -> List<Str> {
  go_to(tab, "Hair")
  tab.click("Barber's guards")
  found = guards.filter(guard => not tab.is_checked(guard))
  tab.click("Done")
  found
}

test "the shop's link brings its guards to his phone, in place of any that it had" {
  set_time_limit(120s)
  link = link_without(["#½ (1.5 mm)", "#5 (16 mm)"])
  remove_guards(open_at("Hair"), ["#1 (3 mm)"])
  tab = open_tab(link)
  expect tab.is_visible("The barber's guards are set.")
  tab.click("Next")
  expect unticked(tab) == ["#½ (1.5 mm)", "#5 (16 mm)"]
  go_to(tab, "Card")
  card = tab.texts(css(".card-text li"))
  expect card.has("Into the top: #2 → #3 → #4 → #6 → Scissors")
  expect card.has("Fade: Mid: Razor → #0 → #1 → #2")
  expect card.has("No guard between 0.5 mm and 3 mm, so a line may show.")

  // He can still change them, and a reload doesn't open the link again.
  go_to(tab, "Hair")
  tab.click("Barber's guards")
  tab.click("#5 (16 mm)")
  tab.reload()
  expect unticked(tab) == ["#½ (1.5 mm)"]

  tab.visit(link[..link.size - 1])
  expect tab.is_visible("This shop link is damaged, so the guards haven't changed.")
  expect unticked(tab) == ["#½ (1.5 mm)"]
}
