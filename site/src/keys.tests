// What the keys do on each screen. For keys that are held through a pause, see pause.tests.
import test_tabs { becomes_true, css, wait }
import ./helpers {
  figures, first_figures, has_card, hold, is_lit, is_on_menu, is_paused, lit_pads, open_game,
  run_with_rests, start_crossing,
}

with test_tabs

test "Space is for leaping, even when the Pause button has the focus" {
  tab = start_crossing()
  tab.click("Pause")
  tab.click("Resume")
  tab.press("space")
  expect not has_card(tab)
}

test "R starts again from a run, a pause or a result" {
  tab = start_crossing()
  hold(tab, "right", 550ms)
  match each("run", "pause", "result") {
    "pause" => tab.press("p")
    "result" => wait(8s)
    else => {}
  }

  tab.press("r")
  wait(500ms)
  expect not has_card(tab) and figures(tab) == first_figures
}

test "there's nothing to pause or restart on the menu, and no pause over a result" {
  tab = open_game()
  tab.press("p")
  tab.press("r")
  expect is_on_menu(tab) and not has_card(tab)
  tab.click("First Light")
  hold(tab, "right", 200ms)
  wait(8s)
  tab.press("p")
  expect tab.texts(css("dialog h2")) == ["Swallowed by the sand"]
}

test "on a result that doesn't offer to go back, Escape opens the menu" {
  set_time_limit(600s)
  has_arrived = each(true, false)
  tab = start_crossing()
  if has_arrived { run_with_rests(tab) } else { hold(tab, "right", 200ms) }
  headline = if has_arrived { "You reached the oasis" } else { "Swallowed by the sand" }
  expect becomes_true(10s, () => tab.is_visible(headline))
  tab.press("escape")
  expect is_on_menu(tab)
}

test "holding Escape leaves the game paused" {
  tab = start_crossing()
  hold(tab, "right", 550ms)
  tab.key_down("escape")
  wait(500ms)
  tab.key_repeat("escape")
  wait(2s)
  expect is_paused(tab) and figures(tab).clock == "0.5 s"
}

test "Space that's still held from a last try at a leap doesn't dismiss the result" {
  tab = start_crossing()
  hold(tab, "right", 200ms)
  tab.key_down("space")
  wait(8s)
  tab.key_repeat("space")
  tab.key_up("space")
  expect tab.texts(css("dialog h2")) == ["Swallowed by the sand"]
}

test "on any screen, a key that repeats opens and closes nothing more than its first press did" {
  set_time_limit(300s)
  screen = each("run", "pause", "ending")
  tab = open_game()
  for key in ["escape", "space", "enter", "p", "r"] {
    tab.visit("/?seed=9")
    wait(200ms)
    hold(tab, "right", 200ms)
    if screen == "pause" { tab.press("p") }
    if screen == "ending" {
      expect becomes_true(8s, () => tab.count(css(".hints .urgent")) == 1)
      expect becomes_true(8s, () => tab.count(css(".hints .urgent")) == 0)
    }

    // After an ending, the result comes up while the key is down.
    tab.key_down(key)
    wait(if screen == "ending" { 2s } else { 200ms })
    shown = tab.texts(css("h1, dialog h2"))
    for _ in 0..3 {
      tab.key_repeat(key)
      expect tab.texts(css("h1, dialog h2")) == shown
    }

    // Space went down on Resume, so that's rightly pressed as it comes up.
    tab.key_up(key)
    expect (tab.texts(css("h1, dialog h2")) != shown) == (screen == "pause" and key == "space")
  }
}

test "a key that's pressed with Ctrl, Alt or Meta does nothing, in a run or a pause" {
  set_time_limit(120s)
  modifier = each("ctrl", "alt", "meta")
  tab = start_crossing()
  tab.key_down(modifier)
  hold(tab, "d", 1s)
  for key in ["p", "m", "escape"] { tab.press(key) }
  tab.key_up(modifier)
  expect figures(tab) == first_figures and not has_card(tab) and not is_lit(tab, "Mute")

  tab.click("Pause")
  tab.key_down(modifier)
  tab.key_down("d")
  tab.key_up(modifier)
  tab.click("Resume")
  wait(1s)
  expect not is_lit(tab, "Run") and figures(tab) == first_figures
}

test "a key for running works with Shift held" {
  tab = start_crossing()
  tab.key_down("shift")
  tab.key_down("d")
  wait(550ms)
  expect is_lit(tab, "Run") and figures(tab).toppled == "1"
}

test "a key that's held through a fresh start acts again with its next repeat" {
  tab = start_crossing()
  tab.key_down("right")
  wait(1s)
  tab.click("Pause")
  tab.click("Start again")
  wait(1s)
  expect not is_lit(tab, "Run") and figures(tab) == first_figures
  tab.key_repeat("right")
  wait(550ms)
  expect is_lit(tab, "Run") and figures(tab).toppled == "1"
}

test "P and Escape do nothing while an ending plays out" {
  set_time_limit(120s)
  tab = start_crossing()
  hold(tab, "right", 8s)
  expect figures(tab).clock == "7.8 s" and not has_card(tab)
  for key in ["p", "escape"] {
    tab.press(key)
    expect not has_card(tab) and not is_on_menu(tab)
  }

  wait(2s)
  expect tab.texts(css("dialog h2, dialog p")) == [
    "First Light",
    "Over the edge",
    "Leaning out over a gap costs balance. Let go of → when the arc turns red.",
    "0 of 1 camps spared",
    "15 of 43 dominoes toppled",
  ]
}

test "with both steering keys down, both pads are lit and the later one steers" {
  set_time_limit(120s)
  (first, later, water, camps) = each(("down", "up", 3, 1), ("up", "down", 2, 0))
  tab = start_crossing()
  tab.key_down(first)
  tab.key_down(later)
  expect lit_pads(tab) == ["Steer far", "Steer near"]
  run_with_rests(tab)
  expect tab.texts(css(".goals li"))
    == ["Arrived", "{water} of 3 water", "19.0 s, par 21", "{camps} of 1 camps spared"]
  expect tab.count(css(".flawless")) == if later == "up" { 1 } else { 0 }
}
