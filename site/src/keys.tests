// What the keys do on each screen. For keys that are held through a pause, see pause.tests.
import test_tabs { becomes_true, css, wait }
import ./helpers {
  figures, first_figures, has_card, hold, is_on_menu, is_paused, open_game, run_with_rests,
  start_crossing,
}

with test_tabs

test "Space is for leaping, even when the Pause button has the focus" {
  tab = start_crossing()
  tab.click("Pause")
  tab.click("Resume")
  tab.press("space")
  expect not has_card(tab)
}

test "R starts again from a run, a pause or a result" {
  tab = start_crossing()
  hold(tab, "right", 550ms)
  match each("run", "pause", "result") {
    "pause" => tab.press("p")
    "result" => wait(8s)
    else => {}
  }

  tab.press("r")
  wait(500ms)
  expect not has_card(tab) and figures(tab) == first_figures
}

test "there's nothing to pause or restart on the menu, and no pause over a result" {
  tab = open_game()
  tab.press("p")
  tab.press("r")
  expect is_on_menu(tab) and not has_card(tab)
  tab.click("First Light")
  hold(tab, "right", 200ms)
  wait(8s)
  tab.press("p")
  expect tab.texts(css("dialog h2")) == ["Swallowed by the sand"]
}

test "on a result that doesn't offer to go back, Escape opens the menu" {
  set_time_limit(600s)
  has_arrived = each(true, false)
  tab = start_crossing()
  if has_arrived { run_with_rests(tab) } else { hold(tab, "right", 200ms) }
  headline = if has_arrived { "You reached the oasis" } else { "Swallowed by the sand" }
  expect becomes_true(10s, () => tab.is_visible(headline))
  tab.press("escape")
  expect is_on_menu(tab)
}

test "holding Escape leaves the game paused" {
  tab = start_crossing()
  hold(tab, "right", 550ms)
  tab.key_down("escape")
  wait(500ms)
  tab.key_repeat("escape")
  wait(2s)
  expect is_paused(tab) and figures(tab).clock == "0.5 s"
}

test "Space that's still held from a last try at a leap doesn't dismiss the result" {
  tab = start_crossing()
  hold(tab, "right", 200ms)
  tab.key_down("space")
  wait(8s)
  tab.key_repeat("space")
  tab.key_up("space")
  expect tab.texts(css("dialog h2")) == ["Swallowed by the sand"]
}

test "on any screen, a key that repeats opens and closes nothing more than its first press did" {
  set_time_limit(300s)
  screen = each("run", "pause", "ending")
  tab = open_game()
  for key in ["escape", "space", "enter", "p", "r"] {
    tab.visit("/?seed=9")
    wait(200ms)
    hold(tab, "right", 200ms)
    if screen == "pause" { tab.press("p") }
    if screen == "ending" {
      expect becomes_true(8s, () => tab.count(css(".hints .urgent")) == 1)
      expect becomes_true(8s, () => tab.count(css(".hints .urgent")) == 0)
    }

    // After an ending, the result comes up while the key is down.
    tab.key_down(key)
    wait(if screen == "ending" { 2s } else { 200ms })
    shown = tab.texts(css("h1, dialog h2"))
    for _ in 0..3 {
      tab.key_repeat(key)
      expect tab.texts(css("h1, dialog h2")) == shown
    }

    // Space went down on Resume, so that's rightly pressed as it comes up.
    tab.key_up(key)
    expect (tab.texts(css("h1, dialog h2")) != shown) == (screen == "pause" and key == "space")
  }
}
