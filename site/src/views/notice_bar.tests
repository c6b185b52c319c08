import test_tabs { open_tab, role }
import ../helpers { NoGraphics, slide }
import ../state/easel { Graphics }

with test_tabs, Graphics = NoGraphics {}

const in_english = "Your changes couldn't be saved on this device. Dismiss"
const in_turkish = "Değişiklikleriniz bu cihaza kaydedilemedi. Kapat"

test "the notice that a change wasn't saved is in the page's language" {
  tab = open_tab("/")
  tab.click("Türkçe")
  tab.set_storage_full(true)
  slide(tab, "Üst", 80.0)
  expect tab.texts(role(:alert)) == [in_turkish]
  tab.click("English")
  expect tab.texts(role(:alert)) == [in_english]
  tab.click("Dismiss")
  expect tab.count(role(:alert)) == 0
}
