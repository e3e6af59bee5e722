import test_tabs { BrowserTab, css, open_tab, wait }
import ./level { Crossing }
import ./picture/camera { Vector, followed, running_lead }
import ./rules/guide { Tactic }
import ./rules/run { Run }
import ./rules/runner { Controls, wobble_limit }

// A small window and few frames keep the tests quick.
pub fn open_game(address: Str = "/") -> BrowserTab {
  tab = open_tab(address)
  tab.resize(660, 400)
  tab.set_frame_rate(10)
  wait(200ms)
  tab
}

pub fn start_crossing(title: Str = "First Light") -> BrowserTab {
  tab = open_game()
  tab.click(title)
  tab
}

pub fn hold(tab: BrowserTab, key: Str, time: Duration) {
  tab.key_down(key)
  wait(time)
  tab.key_up(key)
}

// The dominoes toppled, the water and the time.
pub fn figures(tab: BrowserTab) -> List<Text> { tab.texts(css(".hud dl > :not(#camps) dd")) }

pub fn is_lit(tab: BrowserTab, pad: Str) -> Bool { tab.attribute(pad, "aria-pressed") == "true" }

// The label and the figure, as in "Camps 2 of 3".
pub fn camps(tab: BrowserTab) -> Text { tab.texts(css("#camps > *")).join(" ") }

// The stars on a crossing's card in the menu, and whether it's flawless.
pub fn card(tab: BrowserTab, title: Str) -> Text {
  button = `.crossing[aria-label="` + title + `"]`
  stars = tab.attribute(css("{button} .stars"), "aria-label") else ""
  ([stars] + tab.texts(css("{button} .flawless"))).join(", ")
}

// Runs, with a short rest now and then, until the result comes up.
pub fn run_with_rests(tab: BrowserTab) {
  for _ in 0..40 {
    if tab.count(css("dialog")) > 0 { return }
    hold(tab, "right", 1500ms)
    wait(200ms)
  }
}

// What the guide would do, but without its knack of resting in the air.
pub fn human_controls(run: Run, tactic: Tactic) -> Controls {
  var controls = guide.controls(run, tactic)
  is_tired = run.runner.wobble > wobble_limit * 6 / 10
  if controls.pace != :back {
    controls.pace = if is_tired { :still } else { :forward }
  }

  controls
}

// This keeps in step with the page, so that a test can tell what to press and where to look.
pub data Twin { run: Run, focus: Vector = Vector {} }

pub fn Twin.new(crossing: Crossing) -> Twin { Twin { run: Run(crossing.desert()) } }

// Holds the keys for a fifth of a second.
pub fn hold_for_a_beat(tab: BrowserTab, controls: Controls) {
  keys = [
    ("right", controls.pace == :forward),
    ("left", controls.pace == :back),
    ("up", controls.steer > 0),
    ("down", controls.steer < 0),
  ].filter(key => key.1)
  for (key, _) in keys { tab.key_down(key) }
  if controls.leap { tab.press("space") }
  wait(200ms)
  for (key, _) in keys { tab.key_up(key) }
}

pub fn play_a_beat(tab: BrowserTab, edit twin: Twin, controls: Controls) {
  hold_for_a_beat(tab, controls)
  for tick in 0..24 {
    twin.run.advance(Controls { ..controls, leap: controls.leap and tick == 0 })
    twin.focus = followed(twin.focus, twin.run.feet(), running_lead)
  }
}
