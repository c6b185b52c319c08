// What the page tests share.
import test_tabs { BrowserTab, css, open_tab, role }
import ./rules/length { notch_at }
import ./rules/styles { Haircut }
import ./state/easel { Graphics }

// A test's browser draws WebGL in software, which is slow. So only picture.tests has a head.
pub data NoGraphics {}

pub NoGraphics is Graphics {
  fn has_webgl(self) -> Bool { false }
}

pub fn slide(tab: BrowserTab, label: Str, millimetres: F64) {
  tab.type(css("input[aria-label='{label}']"), "{notch_at(millimetres)}")
}

// Opens the page, and gives today's hair as it starts, which is 60, 25 and 10 mm.
pub fn open_at(step: Str, address: Str = "/", browser: Str = "tab") -> BrowserTab {
  tab = open_tab(address, browser: browser)
  tab.click("Next")
  go_to(tab, step)
  tab
}

// Gives today's top, sides, last fade and edge.
pub fn give(tab: BrowserTab, top: F64, sides: F64, fade: Str, edge: F64) {
  slide(tab, "Top", top)
  slide(tab, "Sides and back", sides)
  tab.click(fade)
  slide(tab, "Its shortest part", edge)
}

// Reads the Today step: the top, the sides, the last fade, its edge if it has one, and the beard.
pub fn todays_hair(tab: BrowserTab) -> Text {
  var parts = tab.texts(css(".length strong")).map(figure => figure.replace(" mm", ""))
  parts.insert(
    2,
    ["None", "Taper", "Low", "Mid", "High"].filter(fade => tab.is_checked(fade)).join(""),
  )
  parts.join(", ")
}

// Gives today's beard.
pub fn give_beard(tab: BrowserTab, millimetres: F64, shape: Str) {
  slide(tab, "Beard", millimetres)
  tab.click(shape)
}

pub fn go_to(tab: BrowserTab, step: Str) { tab.click(role(:tab, step)) }

// Picks a cut in the gallery, whatever wait it's labelled with.
pub fn pick(tab: BrowserTab, style: Haircut) {
  go_to(tab, "Style")
  tab.click(css(".gallery button:nth-of-type({Int(style) + 1})"))
}

pub fn verdict(tab: BrowserTab) -> Text { tab.texts(css(".verdict")).join("") }

pub fn enter(tab: BrowserTab, typed: Str, hair: Str = "") {
  tab.click("Enter code")
  if hair != "" { tab.type("Hair code (optional)", hair) }
  tab.type("The code on your card", typed)
  tab.press("enter")
}

// Unticks guards in the barber's dialog, which opens from the Hair step.
pub fn remove_guards(tab: BrowserTab, guards: [Str]) {
  tab.click("Barber's guards")
  for guard in guards { tab.click(guard) }
  tab.click("Done")
}
