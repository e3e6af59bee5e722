import test_tabs
import ./helpers { is_lit, start_crossing }

with test_tabs

test "the sound stays off after a reload, until M turns it on" {
  tab = start_crossing()
  tab.click("Mute")
  tab.reload()
  tab.click("First Light")
  expect is_lit(tab, "Mute")
  tab.press("m")
  expect not is_lit(tab, "Mute")
}
