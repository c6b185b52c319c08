// What the page tests share.
import test_tabs { BrowserTab, css, role }
import ./rules/length { notch_at }
import ./state/easel { Graphics }

// A test's browser draws WebGL in software, which is slow. So only picture.tests has a head.
pub data NoGraphics {}

pub NoGraphics is Graphics {
  fn has_webgl(self) -> Bool { false }
}

pub fn slide(tab: BrowserTab, label: Str, millimetres: F64) {
  tab.type(css("input[aria-label='{label}']"), "{notch_at(millimetres)}")
}

pub fn go_to(tab: BrowserTab, step: Str) { tab.click(role(:tab, step)) }

pub fn verdict(tab: BrowserTab) -> Text { tab.texts(css(".verdict")).join("") }

pub fn enter(tab: BrowserTab, typed: Str) {
  tab.click("Enter code")
  tab.type("The code on your card", typed)
  tab.press("enter")
}

// Unticks guards in the barber's dialog, which opens from the Hair step.
pub fn remove_guards(tab: BrowserTab, guards: [Str]) {
  tab.click("Barber's guards")
  for guard in guards { tab.click(guard) }
  tab.click("Done")
}
