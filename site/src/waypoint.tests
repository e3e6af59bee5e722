// Going back to a waypoint, on the page.
import test_tabs { BrowserTab, TestColor, becomes_true, css, role, wait }
import ./helpers {
  Figures, card_buttons, figures, hold, is_lit, is_main_button, is_paused, menu_stars,
  run_with_rests, shown_hint, start_crossing,
}
import ./rules/runner { Controls }
import ./rules/score { seconds_text, tenths }
import ./twin { Twin, sparing, unsteered }

with test_tabs

fn flags(tab: BrowserTab) -> Int { tab.count(css(".chart-waypoint")) }

// The figures, what's on the map, and the hint.
data Readings { figures: Figures, map: Text, hint: Text }

fn readings(tab: BrowserTab) -> Readings {
  (drops, flattened) = (tab.count(css(".chart-water")), tab.count(css(".chart-camp.flattened")))
  Readings {
    figures: figures(tab),
    map: "{drops} drops, {flattened} flattened, {flags(tab)} flag",
    hint: shown_hint(tab),
  }
}

fn picture(tab: BrowserTab) -> List<TestColor> {
  List.filled_by(
    48,
    at => tab.color_at(css("canvas"), 200.0 + 38.0 * F64(at % 12), 130.0 + 45.0 * F64(at / 12)),
  )
}

fn expect_a_fresh_start(tab: BrowserTab) {
  expect figures(tab).toppled == "0" and figures(tab).clock == "0.0 s" and flags(tab) == 0
  expect tab.is_visible(role(:img, "Map, 0% of the way"))
  expect tab.is_visible("Hold → to tip the first domino, and run with the wave.")
  hold(tab, "right", 200ms)
  expect becomes_true(10s, () => tab.is_visible("Swallowed by the sand"))
  expect card_buttons(tab) == ["Run again", "Menu"]
}

test "going back puts everything as it was at the waypoint, and it waits there for a key" {
  set_time_limit(600s)
  tab = start_crossing("Broken Road")
  var twin = Twin(:broken_road)
  expect flags(tab) == 0
  twin.run_on(tab, sparing)
  expect flags(tab) == 1 and figures(tab).water == "2 of 5" and figures(tab).camps == "2 of 2"
  reached = copy twin.journey.waypoint else panic("there's no waypoint")
  at_waypoint = Readings {
    figures: Figures {
      toppled: "{reached.toppled()}",
      water: "2 of 5",
      camps: "2 of 2",
      clock: seconds_text(tenths(reached.race_ticks)),
    },
    map: "3 drops, 0 flattened, 1 flag",
    hint: "Hold → to go on.",
  }

  twin.let_go(tab)
  expect card_buttons(tab) == ["From the waypoint", "Run again", "Menu"]
  expect is_main_button(tab, "From the waypoint")
  tab.press("enter")
  twin.go_back()
  wait(100ms)
  first_picture = picture(tab)
  expect readings(tab) == at_waypoint
  wait(10s)
  tab.press("p")
  expect is_paused(tab)
  tab.click("Resume")
  wait(1s)
  expect readings(tab) == at_waypoint and picture(tab) == first_picture

  // This collects two more drops and flattens a camp, and then doesn't leap at the break.
  twin.run_on(tab, run => Controls { ..unsteered(run), leap: false })
  wait(2s)
  expect tab.is_visible("Swallowed by the sand") and figures(tab).water == "4 of 5"
  expect figures(tab).camps == "1 of 2" and readings(tab).map == "1 drops, 1 flattened, 1 flag"
  expect shown_hint(tab) == ""
  expect picture(tab) != first_picture
  tab.press("space")
  wait(1s)
  expect readings(tab) == at_waypoint and picture(tab) == first_picture
  expect tab.stored(:local, "records") is none

  tab.press("r")
  expect_a_fresh_start(tab)
}

// Returns a tab that shows the result.
fn lose_after_a_waypoint() -> BrowserTab {
  tab = start_crossing()
  var twin = Twin(:first_light)
  twin.run_on(tab, sparing)
  twin.let_go(tab)
  tab
}

test "any key or pad for playing sets the run going, but not one that was already held" {
  set_time_limit(600s)
  tab = lose_after_a_waypoint()
  for control in ["left", "up", "down", "space", "Run"] {
    tab.key_down("d")
    tab.click("From the waypoint")
    waiting = readings(tab)
    tab.key_repeat("d")
    tab.press("m")
    wait(300ms)
    tab.key_up("d")
    expect readings(tab) == waiting and tab.is_visible("Hold → to go on.")

    if control == "Run" { tab.click(control) } else { tab.press(control) }
    wait(300ms)
    expect figures(tab).clock != waiting.figures.clock and not tab.is_visible("Hold → to go on.")
    expect becomes_true(10s, () => tab.is_visible("From the waypoint"))
  }
}

test "a wait at the waypoint ends with a pause only if a new key for moving is still down" {
  set_time_limit(600s)
  tab = lose_after_a_waypoint()
  tab.key_down("d")
  tab.click("From the waypoint")
  waiting = readings(tab)
  tab.press("p")
  tab.key_repeat("d")
  tab.press("right")
  tab.key_down("space")
  tab.press("p")
  tab.key_repeat("space")
  wait(500ms)
  tab.key_up("space")
  expect readings(tab) == waiting

  tab.press("p")
  tab.key_down("up")
  tab.press("p")
  tab.key_repeat("d")
  wait(500ms)
  expect figures(tab).clock != waiting.figures.clock
    and is_lit(tab, "Steer far")
    and not is_lit(tab, "Run")
}

test "Escape does nothing while the result offers to go back" {
  set_time_limit(600s)
  tab = lose_after_a_waypoint()
  for _ in 0..3 {
    tab.press("escape")
    wait(1s)
    expect card_buttons(tab) == ["From the waypoint", "Run again", "Menu"]
  }

  expect is_main_button(tab, "From the waypoint")
  tab.click("From the waypoint")
  expect tab.is_visible("Hold → to go on.") and flags(tab) == 1
}

test "the offer to go back lasts until the player chooses one of the buttons, or R" {
  set_time_limit(600s)
  tab = lose_after_a_waypoint()
  letters = "a b c d e f g h i j k l m n o p q s t u v w x y z"
  others = "backspace delete home end left right up down tab shift+tab escape shift+escape"
  for key in "{letters} {others}".split(' ') {
    for _ in 0..3 {
      tab.press(key)
      expect tab.is_visible("From the waypoint")
    }
  }

  // A phone's Back button cancels a dialog without any key.
  tab.fire_event(css("dialog"), "cancel")
  tab.hide()
  tab.show()
  tab.click("From the waypoint")
  expect tab.is_visible("Hold → to go on.")
}

test "every way of starting afresh forgets the waypoint" {
  set_time_limit(600s)
  tab = lose_after_a_waypoint()
  expect flags(tab) == 1

  // The result's three buttons fit on a phone, whichever way up it is.
  for (width, height) in [(568, 320), (340, 640)] {
    tab.resize(width, height)
    dialog = tab.bounding_box(css("dialog"))
    expect tab.bounding_boxes(css("dialog button"))
      .all(button => button.y + button.height <= dialog.y + dialog.height)
  }

  tab.resize(660, 400)
  clicks: List<Text> = each(
    ["Run again"],
    ["From the waypoint", "Pause", "Start again"],
    ["Menu", "First Light"],
    ["From the waypoint", "Pause", "Menu", "Moon Run"],
    [],
  )
  for label in clicks { tab.click(label) }
  if clicks.is_empty() {
    tab.reload()
    tab.click("First Light")
  }

  expect_a_fresh_start(tab)
}

test "a devil is where it was, however long the player waits at the waypoint" {
  set_time_limit(600s)
  tab = start_crossing("Devil’s Noon")
  var twin = Twin(:devils_noon), times = List<Text>()
  twin.run_on(tab, sparing)
  twin.let_go(tab)
  for delay in [0s, 5s] {
    tab.click("From the waypoint")
    wait(delay)
    hold(tab, "left", 2800ms)
    run_with_rests(tab)
    expect tab.is_visible("Blown away")
    expect tab.is_visible(
      "Hold ← to stall the wave until the dust devil has crossed, and then run."
    )
    times.push(figures(tab).clock)
  }

  expect times[0] == times[1]
}

test "arriving after going back wins the stars for the figures at the oasis, and saves them" {
  set_time_limit(600s)
  tab = start_crossing("Broken Road")
  var twin = Twin(:broken_road)
  twin.run_on(tab, unsteered)
  first_flag = tab.attribute(css(".chart-waypoint"), "points")
  twin.let_go(tab)
  tab.click("From the waypoint")
  twin.go_back()
  twin.run_on(tab, unsteered)
  expect flags(tab) == 1 and tab.attribute(css(".chart-waypoint"), "points") != first_flag
  twin.run_on(tab, unsteered)
  wait(2s)

  time = seconds_text(tenths(twin.run().race_ticks))
  expect tab.texts(css(".goals li"))
    == ["Arrived", "5 of 5 water", "{time}, par 41", "0 of 2 camps spared"]
  expect tab.count(role(:img, "Won")) == 3
  expect card_buttons(tab) == ["Next crossing", "Run again", "Menu"]
  tab.click("Menu")
  expect menu_stars(tab, "Broken Road") == "3 of 4 stars" and tab.is_visible("Best {time}")
}

test "four stars aren't Flawless after going back, and are again after a fresh start" {
  set_time_limit(600s)
  tab = start_crossing()
  var twin = Twin(:first_light)
  twin.run_on(tab, sparing)
  twin.let_go(tab)
  tab.click("From the waypoint")
  twin.go_back()
  twin.run_on(tab, sparing)
  wait(2s)
  expect tab.count(role(:img, "Won")) == 4 and not tab.has_text(css("dialog"), "Flawless")

  tab.click("Run again")
  twin = Twin(:first_light)
  while twin.run().ending is none { twin.run_on(tab, sparing) }
  wait(2s)
  expect tab.texts(css(".flawless")) == ["Flawless"]
}
