import test_tabs { BrowserTab, css, open_blank_tab, role, wait }
import ./helpers { is_lit }

with test_tabs

fn start_on_a_phone() -> BrowserTab {
  tab = open_blank_tab()
  tab.add_touch_screen()
  tab.resize(660, 400)
  tab.set_frame_rate(10)
  tab.visit("/")
  tab.tap("First Light")
  wait(1s)
  tab
}

fn tap_with(tab: BrowserTab, finger: Int, target: Str) {
  tab.finger_down(target, 20.0, 20.0, finger: finger)
  tab.finger_up(finger: finger)
}

fn is_paused(tab: BrowserTab) -> Bool { tab.is_visible(role(:dialog, "Paused")) }

test "Mute and Pause act once for each tap, with or without a finger on the Run pad" {
  set_time_limit(120s)
  is_running = each(true, false)
  tab = start_on_a_phone()
  if is_running { tab.finger_down("Run", 10.0, 10.0) }
  tap_with(tab, 2, "Mute")
  expect is_lit(tab, "Mute") and is_lit(tab, "Run") == is_running
  tap_with(tab, 2, "Mute")
  expect not is_lit(tab, "Mute")
  tap_with(tab, 2, "Pause")
  expect is_paused(tab)
  if is_running { tab.finger_up() }
  wait(1s)
  expect is_paused(tab)
  tab.tap("Resume")
  expect not is_paused(tab) and not is_lit(tab, "Run")
}

test "a double tap on Pause leaves the game paused" {
  tab = start_on_a_phone()
  button = tab.bounding_box("Pause")
  tab.tap("Pause")
  card = tab.bounding_box(css("dialog"))
  tab.finger_down(css("dialog"), button.x + 20.0 - card.x, button.y + 20.0 - card.y)
  tab.finger_up()
  expect is_paused(tab)
}
