import test_tabs { open_tab }
import ../helpers { NoGraphics, go_to }
import ../state/easel { Graphics }

with test_tabs, Graphics = NoGraphics {}

test "services are ticked and unticked one at a time" {
  tab = open_tab("/")
  go_to(tab, "Finish")
  for service in ["Hot towel", "Ear flame", "Lemon cologne", "Ear flame"] { tab.click(service) }
  expect tab.is_checked("Hot towel") and tab.is_checked("Lemon cologne")
  expect not tab.is_checked("Ear flame") and not tab.is_checked("Hair wash")
}
