import test_tabs
import ../helpers { NoGraphics, open_at }
import ../state/easel { Graphics }

with test_tabs, Graphics = NoGraphics {}

test "services are ticked and unticked one at a time" {
  tab = open_at("Finish")
  for service in ["Hot towel", "Ear flame", "Lemon cologne", "Ear flame"] { tab.click(service) }
  expect tab.is_checked("Hot towel") and tab.is_checked("Lemon cologne")
  expect not tab.is_checked("Ear flame") and not tab.is_checked("Hair wash")
}
