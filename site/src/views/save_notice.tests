import test_tabs { BrowserTab, css, open_tab }
import ../helpers { NoGraphics, open_at, slide }
import ../state/easel { Graphics }

with test_tabs, Graphics = NoGraphics {}

const in_english = "Your changes couldn't be saved on this device. OK"
const in_turkish = "Değişiklikleriniz bu cihaza kaydedilemedi. Anladım"

// The page's own are toasts, and Stet's are in #notices. A toast also shows a cross, and after a
// key press, the key that reaches its button.
fn errors(tab: BrowserTab) -> List<Text> {
  tab.texts(css("[data-kind=error], #notices"))
    .map(text => text.replace(" F8", "").replace(" ×", ""))
}

test "the notice that a change wasn't saved is in the page's language" {
  tab = open_tab("/")
  tab.click("Türkçe")
  tab.set_storage_full(true)
  slide(tab, "Üst", 80.0)
  expect errors(tab) == [in_turkish]
  tab.click("English")
  expect errors(tab) == [in_english]
  tab.click("OK")
  expect errors(tab).is_empty()
}

type Saved = visit | language | guards | linked_guards

test "whatever can't be saved, the Turkish page says so once, in Turkish" {
  saved = each(Saved.all)
  tab = open_at("Hair")
  if saved != :language { tab.click("Türkçe") }
  tab.set_storage_full(true)
  match saved {
    :visit => slide(tab, "Üst", 80.0)
    :language => tab.click("Türkçe")
    :guards => {
      tab.click("Berberin tarakları")
      tab.click("2 no (6 mm)")
    }
    :linked_guards => tab.visit("/?g=422532")
  }

  expect errors(tab) == [in_turkish]
}

test "the notice stays in Turkish while a dialog is open" {
  tab = open_at("Hair")
  tab.click("Türkçe")
  tab.set_storage_full(true)
  slide(tab, "Üst", 80.0)
  tab.click(each("Berberin tarakları", "Kod gir", "Yeni müşteri"))
  expect not tab.screen().contains("couldn't be saved")
  tab.press("escape")
  expect errors(tab) == [in_turkish]
}

test "the notice goes once his changes have been saved" {
  tab = open_tab("/")
  tab.set_storage_full(true)
  slide(tab, "Top", 80.0)
  expect errors(tab) == [in_english]
  tab.set_storage_full(false)
  slide(tab, "Top", 70.0)
  expect errors(tab).is_empty()
}
