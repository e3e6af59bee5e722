// A twin plays the page's game beside it, so that a test can tell what to press and where to look.
import test_tabs { BrowserTab, becomes_true, wait }
import ./level { Crossing }
import ./picture/camera { Vector, followed, running_lead, settled }
import ./rules/guide { Tactic }
import ./rules/journey { Journey }
import ./rules/run { Run }
import ./rules/runner { Controls, wobble_limit }

// A person decides what to press five times a second.
pub const ticks_per_beat = 24

// What the guide would do, but without its knack of resting in the air.
pub fn human_controls(run: Run, tactic: Tactic) -> Controls {
  var controls = guide.controls(run, tactic)
  is_tired = run.runner.wobble > wobble_limit * 6 / 10
  if controls.pace != :back {
    controls.pace = if is_tired { :still } else { :forward }
  }

  controls
}

pub fn sparing(run: Run) -> Controls { human_controls(run, :spare_camps) }

pub fn unsteered(run: Run) -> Controls {
  Controls { ..human_controls(run, :topple_both), steer: 0 }
}

pub data Twin { journey: Journey, focus: Vector = Vector {} }

pub fn Twin.new(crossing: Crossing) -> Twin { Twin { journey: Journey(crossing.desert()) } }

pub fn Twin.run(self) -> read Run { @journey.run }

// Holds the keys on the page for one beat, and keeps in step.
pub fn Twin.play_a_beat(edit self, tab: BrowserTab, controls: Controls) {
  keys = [
    ("right", controls.pace == :forward),
    ("left", controls.pace == :back),
    ("up", controls.steer > 0),
    ("down", controls.steer < 0),
  ].filter(key => key.1)
  for (key, _) in keys { tab.key_down(key) }
  if controls.leap { tab.press("space") }
  wait(200ms)
  for (key, _) in keys { tab.key_up(key) }

  if controls != Controls {} { @journey.go_on() }
  for tick in 0..ticks_per_beat {
    @journey.advance(Controls { ..controls, leap: controls.leap and tick == 0 })
    @focus = followed(@focus, @run().feet(), running_lead)
  }
}

// Plays until the next waypoint has been reached, or the run ends.
pub fn Twin.run_on(edit self, tab: BrowserTab, decide: fn(Run) -> Controls) {
  latest = @journey.waypoint?.tick
  while @journey.waypoint?.tick == latest and @run().ending is none {
    @play_a_beat(tab, decide(@run()))
  }
}

// Presses nothing until the result comes up.
pub fn Twin.let_go(edit self, tab: BrowserTab) {
  while @run().ending is none { @journey.advance(Controls {}) }
  expect becomes_true(10s, () => tab.is_visible("Swallowed by the sand"))
}

// This follows the page, once the test has chosen "From the waypoint" there.
pub fn Twin.go_back(edit self) {
  @journey.go_back()
  @focus = settled(@run().feet(), running_lead)
}
