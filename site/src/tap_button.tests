import test_tabs { BrowserTab, css, open_blank_tab, wait }
import ./helpers { is_lit, is_paused, lit_pads }

with test_tabs

fn start_on_a_phone() -> BrowserTab {
  tab = open_blank_tab()
  tab.add_touch_screen()
  tab.resize(660, 400)
  tab.set_frame_rate(10)
  tab.visit("/")
  tab.tap("First Light")
  wait(1s)
  tab
}

fn tap_with(tab: BrowserTab, finger: Int, target: Str) {
  tab.finger_down(target, 20.0, 20.0, finger: finger)
  tab.finger_up(finger: finger)
}

test "Mute and Pause act once for each tap, with or without a finger on the Run pad" {
  set_time_limit(120s)
  is_running = each(true, false)
  tab = start_on_a_phone()
  if is_running { tab.finger_down("Run", 10.0, 10.0) }
  tap_with(tab, 2, "Mute")
  expect is_lit(tab, "Mute") and is_lit(tab, "Run") == is_running
  tap_with(tab, 2, "Mute")
  expect not is_lit(tab, "Mute")
  tap_with(tab, 2, "Pause")
  expect is_paused(tab)
  if is_running { tab.finger_up() }
  wait(1s)
  expect is_paused(tab)
  tab.tap("Resume")
  expect not is_paused(tab) and not is_lit(tab, "Run")
}

test "a double tap on Pause leaves the game paused" {
  tab = start_on_a_phone()
  button = tab.bounding_box("Pause")
  tab.tap("Pause")
  card = tab.bounding_box(css("dialog"))
  tab.finger_down(css("dialog"), button.x + 20.0 - card.x, button.y + 20.0 - card.y)
  tab.finger_up()
  expect is_paused(tab)
}

// What another finger does around a tap. `before` is before the tap's finger comes down.
type Timing = before | during | after

fn tap_beside(tab: BrowserTab, button: Str, other: Str, comes: Timing, goes: Timing) {
  if comes == :before { tab.finger_down(other, 10.0, 10.0) }
  tab.finger_down(button, 20.0, 20.0, finger: 2)
  if comes == :during { tab.finger_down(other, 10.0, 10.0) }
  tab.finger_move(other, 30.0, 30.0)
  if goes == :during { tab.finger_up() }
  tab.finger_up(finger: 2)
  if goes == :after { tab.finger_up() }
  wait(600ms)
}

test "each button over a run acts once for a tap, wherever another finger is and whenever" {
  set_time_limit(300s)
  other = each(css(".pad-back"), css(".pad-leap"), css(".hud dl"))
  tab = start_on_a_phone()
  expect tab.count(css("button:not(.pad)")) == 2
  for comes in [Timing.before, :during] {
    for goes in [Timing.during, :after] {
      was_muted = is_lit(tab, "Mute")
      tap_beside(tab, "Mute", other, comes, goes)
      expect is_lit(tab, "Mute") != was_muted
      tap_beside(tab, "Pause", other, comes, goes)
      expect is_paused(tab)
      tab.tap("Resume")
      wait(600ms)
      expect not is_paused(tab) and lit_pads(tab).is_empty()
    }
  }
}

test "a finger that slides off a button before it lifts hasn't tapped it" {
  tab = start_on_a_phone()
  if each(true, false) { tab.finger_down("Hang back", 10.0, 10.0) }
  tab.finger_down("Pause", 20.0, 20.0, finger: 2)
  tab.finger_move("Pause", 20.0, 120.0, finger: 2)
  tab.finger_up(finger: 2)
  expect not is_paused(tab)
}
