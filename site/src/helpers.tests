// What the page tests share.
import test_tabs { BrowserTab, css, open_tab, role }
import ./rules/length { notch_at }
import ./rules/styles { Haircut }
import ./state/easel { Graphics }

// A test's browser draws WebGL in software, which is slow. So only picture.tests has a head.
pub data NoGraphics {}

pub NoGraphics is Graphics {
  fn has_webgl(self) -> Bool { false }
}

pub const long_enough = "Your hair is long enough for this cut"
pub const leave_box = "Don't shorten my beard"

pub fn slide(tab: BrowserTab, label: Str, millimetres: F64) {
  tab.type(css("input[aria-label='{label}']"), "{notch_at(millimetres)}")
}

// Opens the page, and gives today's hair as it starts, which is 60, 25 and 10 mm. The cut starts as
// a mid fade from skin to 6 mm, under 35 mm on top.
pub fn open_at(step: Str, address: Str = "/", browser: Str = "tab") -> BrowserTab {
  tab = open_tab(address, browser: browser)
  tab.click("Next")
  go_to(tab, step)
  tab
}

pub fn give_faded_hair(tab: BrowserTab, top: F64, sides: F64, fade: Str, edge: F64) {
  slide(tab, "Top", top)
  slide(tab, "Sides and back", sides)
  tab.click(fade)
  slide(tab, "Its shortest part", edge)
}

// Reads the Today step: the top, the sides, the last fade, its edge if it has one, and the beard.
pub fn todays_hair(tab: BrowserTab) -> Text {
  var parts = tab.texts(css(".length strong")).map(figure => figure.replace(" mm", ""))
  parts.insert(
    2,
    ["None", "Taper", "Low", "Mid", "High"].filter(fade => tab.is_checked(fade)).join(""),
  )
  parts.join(", ")
}

// Gives today's beard.
pub fn give_beard(tab: BrowserTab, millimetres: F64, shape: Str) {
  slide(tab, "Beard", millimetres)
  tab.click(shape)
}

// The shape of beard that's picked in a step.
pub fn shape_in(tab: BrowserTab, step: Str) -> Text {
  go_to(tab, step)
  ["Full", "Lined up", "Goatee", "Moustache"].filter(shape => tab.is_checked(shape)).join(", ")
}

pub fn go_to(tab: BrowserTab, step: Str) { tab.click(role(:tab, step)) }

// Picks a cut in the gallery, whatever wait it's labelled with.
pub fn pick(tab: BrowserTab, style: Haircut) {
  go_to(tab, "Style")
  tab.click(css(".gallery button:nth-of-type({Int(style) + 1})"))
}

pub fn verdict(tab: BrowserTab) -> Text { tab.texts(css(".verdict")).join("") }

// The lines of the card that's open.
pub fn shown_card(tab: BrowserTab) -> List<Text> { tab.texts(css(".card-text li")) }

// Opens the card, and reads its lines, from the first that starts with `from`.
pub fn read_card(tab: BrowserTab, from: Str = "") -> List<Text> {
  go_to(tab, "Card")
  lines = shown_card(tab)
  first = lines.find_where(line => line.starts_with(from)) else panic("the card has that line")
  lines[first..]
}

// These come between the beard's line and the date, on a card that has no services.
pub fn cautions_on_card(tab: BrowserTab) -> List<Text> {
  lines = read_card(tab, from: "Beard:")
  dates = lines.find_where(line => line.starts_with("Date:")) else panic("a card has a date")
  lines[1..dates]
}

// Presses a button that copies a link, and returns that as an address for a test to open.
pub fn copy_link(tab: BrowserTab, button: Str) -> Text {
  tab.click(button)
  (_, query) = (tab.copied() else "").cut('?')
  "/?{query else ""}"
}

pub fn start_new_customer(tab: BrowserTab) {
  tab.click("New customer")
  tab.click("Start again")
}

pub fn enter(tab: BrowserTab, typed: Str, hair: Str = "") {
  tab.click("Enter code")
  if hair != "" { tab.type("Hair code (optional)", hair) }
  tab.type("The code on your card", typed)
  tab.press("enter")
}

// Unticks guards in the barber's dialog, which opens from the Hair step.
pub fn remove_guards(tab: BrowserTab, guards: [Str]) {
  tab.click("Barber's guards")
  for guard in guards { tab.click(guard) }
  tab.click("Done")
}
