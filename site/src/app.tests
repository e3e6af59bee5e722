// Whole runs, played on the page.
import test_tabs { css, role, wait }
import ./helpers {
  Figures, card_buttons, figures, first_figures, has_card, hold, is_main_button, menu_stars,
  open_game, run_with_rests, start_crossing,
}
import ./records { record, saved_text }
import ./rules/score { Score }

with test_tabs

test "nothing happens until the runner steps forward, and then the clock runs" {
  tab = start_crossing()
  hold(tab, "left", 1s)
  expect figures(tab) == first_figures
  hold(tab, each("right", "d"), 550ms)
  expect figures(tab) == Figures { ..first_figures, toppled: "1", clock: "0.5 s" }
}

test "a runner who never eases off falls, and can run again from the start" {
  tab = start_crossing()
  hold(tab, "right", 16s)
  expect tab.is_visible("Over the edge") and tab.count(css(".goals")) == 0
  expect tab.texts(css("#tally")) == ["{figures(tab).toppled} of 43 dominoes toppled"]
  tab.press("enter")
  wait(1s)
  expect not has_card(tab) and figures(tab) == first_figures
}

test "a runner who stands still is swallowed" {
  set_time_limit(120s)
  tab = start_crossing()
  hold(tab, "right", 200ms)
  wait(8s)
  expect tab.is_visible("Swallowed by the sand")
  expect card_buttons(tab) == ["Run again", "Menu"] and is_main_button(tab, "Run again")
  expect tab.is_visible(
    "Fallen dominoes sink. Keep up with the wave, and leap across if it stalls."
  )

  // The wave rolls on behind the result, but the count has stopped.
  count = figures(tab).toppled
  wait(3s)
  expect figures(tab).toppled == count
  expect tab.texts(css("#tally")) == ["{count} of 43 dominoes toppled"]

  // Nor is the camp lost, though the wave has long passed it.
  wait(12s)
  expect tab.is_visible("1 of 1 camps spared") and figures(tab).camps == "1 of 1"
  expect tab.count(css(".chart-camp")) == 1 and tab.count(css(".chart-camp.flattened")) == 0
  expect tab.stored(:local, "records") is none
}

test "reaching the oasis shows the stars that were won, and leads to the next crossing" {
  set_time_limit(120s)
  tab = start_crossing()
  run_with_rests(tab)
  expect tab.is_visible("You reached the oasis")
  expect tab.texts(css(".goals li"))
    == ["Arrived", "2 of 3 water", "{figures(tab).clock}, par 21", "0 of 1 camps spared"]
  expect tab.texts(css("#tally")) == ["43 of 43 dominoes toppled"]
  expect tab.count(role(:img, "Won")) == 2
    and tab.count(role(:img, "Missed")) == 2
    and tab.count(css(".flawless")) == 0
  expect is_main_button(tab, "Next crossing")
  tab.click("Next crossing")
  expect tab.texts(css("h1")) == ["Broken Road"]
    and figures(tab) == Figures { ..first_figures, water: "0 of 5", camps: "2 of 2" }
}

fn first_number(figure: Str) -> Int { figure.cut(' ').0.to_int() else panic("that isn't a number") }

test "someone who does what the hints say gets across a desert with broken branches" {
  set_time_limit(300s)
  tab = start_crossing("Broken Road")
  expect tab.count(css(".chart-water")) == 5 and tab.is_visible(role(:img, "Map, 0% of the way"))
  var leaps = 0, is_running = false
  loop {
    words = tab.texts(css(".hints p, dialog")).join("")
    if words.contains("Run again") { break }
    if is_running == words.contains("Let go of →") {
      is_running = not is_running
      if is_running { tab.key_down("right") } else { tab.key_up("right") }
    }

    if words.contains("Press Space") {
      tab.press("space")
      leaps += 1
    }

    wait(300ms)
  }

  expect tab.is_visible("You reached the oasis") and leaps > 0
  expect figures(tab).water == "{5 - tab.count(css(".chart-water"))} of 5"
  expect tab.is_visible(role(:img, "Map, 100% of the way"))

  // What's saved is what's shown, under this crossing's name.
  shown = figures(tab)
  score = Score {
    tenths: first_number(shown.clock.replace(".", "")),
    water: first_number(shown.water),
    toppled: first_number(shown.toppled),
    camps: 0,
  }

  expect tab.stored(:local, "records") == saved_text([("broken_road", record(score))])
}

test "holding ↑ sends the wave down the far branch alone, where the last drop is" {
  set_time_limit(120s)
  tab = start_crossing()
  tab.key_down("up")
  run_with_rests(tab)

  // The near branch has 13 dominoes, and they're left standing.
  expect tab.texts(css("#tally")) == ["30 of 43 dominoes toppled"]
  expect figures(tab).water == "3 of 3" and tab.count(role(:img, "Won")) == 4
  expect tab.is_visible("1 of 1 camps spared") and tab.texts(css(".flawless")) == ["Flawless"]
  expect tab.texts(css("#best")) == ["Your best: {figures(tab).clock}, 30 toppled, Flawless"]

  // This is the tallest result, and its buttons still fit on a phone that's on its side.
  tab.resize(568, 320)
  (dialog, button) = (tab.bounding_box(css("dialog")), tab.bounding_box("Menu"))
  expect button.y + button.height <= dialog.y + dialog.height
    and tab.bounding_box(css("dialog .eyebrow")).y >= dialog.y
  tab.reload()
  expect menu_stars(tab, "First Light") == "4 of 4 stars, Flawless"
}

test "the count and the map lose a camp as the camp's domino starts to fall" {
  set_time_limit(120s)
  tab = start_crossing()
  tab.key_down("down")

  // Steered near, the wave has a single front, and the camp's domino falls after the trunk's
  // eight, the fork and the first of the branch.
  for tenth in 0..100 {
    if tenth % 17 == 0 { tab.key_down("right") } else if tenth % 17 == 15 { tab.key_up("right") }
    wait(100ms)
    toppled = first_number(figures(tab).toppled)
    expect figures(tab).camps == if toppled < 11 { "1 of 1" } else { "0 of 1" }
    expect tab.count(css(".chart-camp.flattened")) == if toppled < 11 { 0 } else { 1 }
  }

  expect figures(tab).camps == "0 of 1"
}

test "nothing that's clicked or typed breaks the page" {
  set_time_limit(120s)
  open_game().run_random_steps(40)
}
