import random
import test_tabs { BrowserTab, css, wait }
import ./helpers {
  Figures, figures, first_figures, has_card, hold, is_lit, is_paused, lit_pads, start_crossing,
  wait_for_clock,
}

with test_tabs

test "a pause stops the clock and the wave, and the same key resumes" {
  tab = start_crossing()
  key = each("p", "escape")
  hold(tab, "right", 550ms)
  tab.press(key)
  wait(10s)
  expect is_paused(tab)
    and figures(tab) == Figures { ..first_figures, toppled: "1", clock: "0.5 s" }
  tab.press(key)
  wait(1s)
  expect not has_card(tab) and figures(tab).toppled == "2"
}

test "a key that's let go during a pause isn't still held afterward" {
  set_time_limit(120s)
  tab = start_crossing()
  tab.key_down("right")
  wait(1500ms)
  expect is_lit(tab, "Run")
  tab.click("Pause")
  tab.key_up("right")
  end_pause(tab, each(Exit.button, :p))
  expect not is_lit(tab, "Run")
  wait_for_clock(tab, "4.5 s")
  expect figures(tab).water == "0 of 3"
}

// The ways to end a pause. Space presses Resume, which has the focus.
type Exit = p | escape | space | button

fn end_pause(tab: BrowserTab, exit: Exit) {
  if exit == :button { tab.click("Resume") } else { tab.press(exit.name) }
  expect not has_card(tab)
}

test "a key that's down as a pause ends acts at once" {
  set_time_limit(120s)
  (exit, is_pressed_again) =
    each((Exit.p, false), (Exit.p, true), (Exit.escape, false), (Exit.button, true))
  tab = start_crossing()
  tab.key_down("right")
  wait(1500ms)
  tab.press("p")
  if is_pressed_again {
    tab.key_up("right")
    tab.key_down("right")
  }

  end_pause(tab, exit)
  expect is_lit(tab, "Run")
  wait_for_clock(tab, "4.0 s")
  expect figures(tab).water == "1 of 3"
}

table Key | pad: Str {
  right   | "Run"
  d       | "Run"
  left    | "Hang back"
  a       | "Hang back"
  up      | "Steer far"
  w       | "Steer far"
  down    | "Steer near"
  s       | "Steer near"
}

test "whatever pauses there have been, the keys that act are those that are down" {
  set_time_limit(120s)
  seed = each(u32(0), 1, 2, 3, 4, 5, 6, 7)
  tab = start_crossing()

  // A key stops being heard when it's let go, or when the player leaves the window.
  var rng = random.new(seed), down = List<Key>(), heard = List<Key>(), is_in_pause = false
  for _ in 0..60 {
    key = Key.all[rng.below(Key.all.size)]
    match rng.below(12) {
      0 => {
        tab.hide()
        tab.show()
        heard.clear()
        is_in_pause = true
      }
      1..=4 => {
        if is_in_pause { end_pause(tab, Exit.all[rng.below(4)]) } else { tab.press("p") }
        is_in_pause = not is_in_pause
      }
      5..=6 => if down.last() is some(latest) { tab.key_repeat(latest.name) }
      else => if down.has(key) {
        tab.key_up(key.name)
        down.retain(other => other != key)
        heard.retain(other => other != key)
      } else {
        tab.key_down(key.name)
        down.push(key)
        heard.push(key)
      }
    }

    if not is_in_pause {
      expect Set.of(lit_pads(tab)) == Set.of(heard.map(held => Text(held.pad)))
    }
  }
}

test "of two opposite keys, the later still wins after a pause" {
  set_time_limit(120s)
  (first, later, toppled) = each(("left", "right", "1"), ("right", "left", "0"))
  is_pressed_in_pause = each(false, true)
  tab = start_crossing()
  tab.key_down(first)
  if not is_pressed_in_pause { tab.key_down(later) }
  tab.press("p")
  if is_pressed_in_pause { tab.key_down(later) }
  tab.press("p")
  wait(500ms)
  expect figures(tab).toppled == toppled
}

// How far across the map the runner is, where the far side is negative.
fn across(tab: BrowserTab) -> F64 {
  tab.attribute(css(".chart-runner"), "cy")?.to_float() else panic("the map has no runner")
}

test "Space during a pause never leaps, even if it's still down afterward" {
  set_time_limit(120s)
  tab = start_crossing()
  tab.key_down("up")
  hold(tab, "right", 1500ms)
  wait(200ms)
  hold(tab, "right", 5s)
  tab.press("p")
  end_pause(tab, :space)
  tab.press("p")
  tab.key_down("space")
  end_pause(tab, :p)
  tab.key_repeat("space")
  wait(800ms)
  tab.key_up("space")
  expect across(tab) < 0.0

  // There was a ring all along, and a leap that's asked for just before a pause is still made.
  tab.press("space")
  tab.press("p")
  end_pause(tab, :p)
  wait(800ms)
  expect across(tab) > 0.0
}

test "a pause lets go of a pad" {
  tab = start_crossing()
  tab.finger_down("Run", 10.0, 10.0)
  expect is_lit(tab, "Run")
  tab.press("p")
  end_pause(tab, :p)
  expect not is_lit(tab, "Run")
}

test "leaving the tab pauses a run" {
  tab = start_crossing()
  hold(tab, "right", 550ms)
  tab.hide()
  wait(5s)
  tab.show()
  expect is_paused(tab) and figures(tab).clock == "0.5 s"
}
