import test_tabs { wait }
import ./helpers { hold, is_lit, is_paused, start_crossing }

with test_tabs

test "the sound stays off after a reload, until M turns it on" {
  tab = start_crossing()
  tab.click("Mute")
  tab.reload()
  tab.click("First Light")
  expect is_lit(tab, "Mute")
  tab.press("m")
  expect not is_lit(tab, "Mute")
}

test "M works on a result and in a pause, but not on the menu" {
  set_time_limit(120s)
  tab = start_crossing()
  hold(tab, "right", 8s)
  wait(2s)
  expect tab.is_visible("Over the edge")
  tab.press("m")
  tab.click("Menu")
  tab.press("m")
  tab.click("First Light")
  expect is_lit(tab, "Mute")

  tab.click("Pause")
  tab.press("m")
  expect is_paused(tab)
  tab.click("Resume")
  expect not is_lit(tab, "Mute")
}
