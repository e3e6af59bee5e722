import test_tabs { BrowserTab, css, role, wait }
import ./helpers { figures, hold, menu_stars, shown_hint, start_crossing }
import ./rules/run { Run }
import ./rules/runner { Controls }
import ./twin { Twin, sparing, unsteered }

with test_tabs

// Crosses Broken Road, and returns the hints that were shown on the way.
fn cross(tab: BrowserTab, decide: fn(Run) -> Controls) -> List<Text> {
  var twin = Twin(:broken_road), hints = List<Text>()
  while twin.run().ending is none {
    twin.play_a_beat(tab, decide(twin.run()))
    hints.push(shown_hint(tab))
  }

  wait(2s)
  hints
}

fn expect_goals(tab: BrowserTab, water: Int, spared: Int) {
  expect tab.texts(css(".goals li")) == [
    "Arrived",
    "{water} of 5 water",
    "{figures(tab).clock}, par 41",
    "{spared} of 2 camps spared",
  ]
}

test "steering from both camps and leaping for the water is flawless" {
  set_time_limit(300s)
  tab = start_crossing("Broken Road")
  hints = cross(tab, sparing)
  expect Set.of(hints.filter(hint => hint.contains("Camp") or hint.contains("water"))).keys() == [
    "Camp on the far branch! Keep up, and hold ↓ to steer clear.",
    "Camp on the near branch! Keep up, and hold ↑ to steer clear.",
    "Leap for the water when the ring reaches it.",
  ]
  expect_goals(tab, 5, 2)
  expect tab.count(role(:img, "Won")) == 4 and tab.texts(css(".flawless")) == ["Flawless"]
}

test "four stars that are gathered over two runs aren't flawless" {
  set_time_limit(600s)
  tab = start_crossing("Broken Road")
  _ = cross(tab, unsteered)
  expect_goals(tab, 5, 0)
  expect tab.count(role(:img, "Won")) == 3

  // This steers near and then far, and leaps only at the break.
  tab.click("Run again")
  _ = cross(tab, run => Controls { ..sparing(run), leap: unsteered(run).leap })
  expect_goals(tab, 4, 2)
  expect tab.count(role(:img, "Won")) == 3 and not tab.has_text(css("dialog"), "Flawless")
  tab.click("Menu")
  expect menu_stars(tab, "Broken Road") == "4 of 4 stars"
}
