import test_tabs { open_tab, role }
import ../helpers { NoGraphics, open_at, slide }
import ../state/easel { Graphics }

with test_tabs, Graphics = NoGraphics {}

const in_english = "Your changes couldn't be saved on this device. Dismiss"
const in_turkish = "Değişiklikleriniz bu cihaza kaydedilemedi. Kapat"

test "the notice that a change wasn't saved is in the page's language" {
  tab = open_tab("/")
  tab.click("Türkçe")
  tab.set_storage_full(true)
  slide(tab, "Üst", 80.0)
  expect tab.texts(role(:alert)) == [in_turkish]
  tab.click("English")
  expect tab.texts(role(:alert)) == [in_english]
  tab.click("Dismiss")
  expect tab.count(role(:alert)) == 0
}

type Saved = visit | language | guards | linked_guards

test "whatever can't be saved, the Turkish page says so once, in Turkish" {
  saved = each(Saved.all)
  tab = open_at("Hair")
  if saved != :language { tab.click("Türkçe") }
  tab.set_storage_full(true)
  match saved {
    :visit => slide(tab, "Üst", 80.0)
    :language => tab.click("Türkçe")
    :guards => {
      tab.click("Berberin tarakları")
      tab.click("2 no (6 mm)")
    }
    :linked_guards => tab.visit("/?g=422532")
  }

  expect tab.texts(role(:alert)) == [in_turkish]
}

test "the notice stays in Turkish while a dialog is open" {
  tab = open_at("Hair")
  tab.click("Türkçe")
  tab.set_storage_full(true)
  slide(tab, "Üst", 80.0)
  tab.click(each("Berberin tarakları", "Kod gir", "Yeni müşteri"))
  expect not tab.screen().contains("couldn't be saved")
  tab.press("escape")
  expect tab.texts(role(:alert)) == [in_turkish]
}
