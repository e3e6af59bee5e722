import random
import test_tabs { BrowserTab, wait }
import ./helpers { figures, hold, shown_hint, start_crossing, wait_for_clock }
import ./level { Crossing, Level, Seed }
import ./rules/angle { degree }
import ./rules/desert { Desert, ForkCount, Recipe }
import ./rules/guide { Tactic }
import ./rules/runner { Controls, Pace }
import ./rules/samples { first_fork }
import ./rules/wave { Load, Steer }

// The hints that the guide is given, in order and without repeats.
fn hints_on(level: Level, tactic: Tactic) -> List<Hint> {
  var run = Run(level.desert()), given = List<Hint>()
  while run.ending is none {
    if hint_for(run) is some(hint) and hint != :ease_off and given.last() != hint {
      given.push(hint)
    }

    run.advance(guide.controls(run, tactic))
  }

  expect hint_for(run) is none
  given
}

expect hints_on(:crossing(:first_light), :topple_both) == [:begin, :near_camp, :too_late]

expect hints_on(:crossing(:broken_road), :steer_to_sure_branch)
  == [:begin, :far_camp, :water, :near_camp, :water]

expect hints_on(:crossing(:broken_road), :spare_camps)
  == [:begin, :far_camp, :break_ahead, :leap, :new_wave, :near_camp, :water, :break_ahead, :leap]

expect hints_on(:crossing(:devils_noon), :steer_to_side_branch)[..6]
  == [:begin, :far_camp, :break_ahead, :leap, :new_wave, :devil]

test "a runner is warned in time to save themselves, whether they run too hard or not at all" {
  (pace, warning) = each((Pace.forward, Hint.ease_off), (Pace.still, Hint.climb))
  var run = Run(Crossing.first_light.desert()), warned_ticks = 0
  run.advance(Controls { pace: :forward })
  while run.ending is none {
    if hint_for(run) == warning { warned_ticks += 1 }
    run.advance(Controls { pace })
  }

  expect warned_ticks >= 80
}

test "a dead end is seen two dominoes before the runner gets to it" {
  var run = Run(Desert(Recipe { seed: 0, forks: 3 }))
  while next_dead_end(run) is none and run.ending is none {
    run.advance(guide.controls(run, :topple_both))
  }

  course = run.wave.course
  expect next_dead_end(run) == course.ahead_of(course.ahead_of(run.runner.index)[0])[0]
}

test "a runner who gets to a dead end after the other branch has sunk isn't told to leap" {
  var run = Run(Crossing.broken_road.desert())
  while not is_dead_end(run.wave, run.runner.index) or run.runner.flight is not none {
    var controls = guide.controls(run, :topple_both)
    is_on_branch = run.wave.course.dominoes[run.runner.index].lane is :far | :near
    if is_on_branch and run.tick % 120 < 110 { controls.pace = :back }
    run.advance(controls)
    expect run.ending is none
  }

  expect run.runner.leap_target(run.wave) is none
  expect hint_for(run) == Hint.stranded
}

test "a runner who leaps onto a dead end isn't told to leap until Space would be remembered" {
  var run = Run(Crossing.broken_road.desert())
  while not is_dead_end(run.wave, run.runner.leap_target(run.wave) else 0) {
    run.advance(guide.controls(run, :steer_to_sure_branch))
  }

  run.advance(Controls { leap: true })
  while hint_for(run) != Hint.leap and run.ending is none { run.advance(Controls {}) }

  dead_end = run.runner.index
  run.advance(Controls { leap: true })
  for _ in 0..72 { run.advance(Controls {}) }

  expect is_dead_end(run.wave, dead_end) and run.runner.index != dead_end
}

// A wild desert that's cut short, and has no devils.
fn calm_desert(seed: Seed, forks: ForkCount) -> Desert {
  Desert(Recipe { ..Level.wild(seed).recipe(), forks, has_devils: false })
}

test "whoever holds the key that the fork's hint names spares every camp" (seed: Seed) {
  var run = Run(calm_desert(seed, 2))
  var steer: Steer = 0
  while run.ending is none {
    words = hint_for(run)?.words else ""
    if words.contains("↑") { steer = 1 } else if words.contains("↓") { steer = -1 }
    run.advance(Controls { ..guide.controls(run, :topple_both), steer })
  }

  expect run.ending?.fate == :arrived and run.camps_spared() == 2
}

test "it's said to be too late just when the fork is past steering and will take the camp" (
  seed: Seed,
) {
  var rng = random.new(seed), controls = Controls {}, is_resting = false
  var run = Run(calm_desert(seed, 1))
  fork = first_fork(run.wave.course)
  camp = run.wave.course.camps()[0]

  // These are the hints from when the fork leans 22 degrees until the camp's domino falls.
  var late = List<Text>()
  while not run.wave.pieces[fork].is_buried() {
    if run.tick % 30 == 0 {
      is_resting = run.has_begun() and rng.below(5) == 0
      if rng.below(4) == 0 { controls.steer = rng.between(-1, 1) }
    }

    controls.pace = if is_resting { :still } else { guide.controls(run, :topple_both).pace }
    run.advance(controls)
    words = hint_for(run)?.words else ""
    if run.ending is none
        and run.wave.pieces[fork].pose.tilt >= 22 * degree
        and not run.wave.toppled.has(camp) {
      late.push(words)
    } else {
      expect words != "Too late to steer clear."
    }
  }

  expect late.all(words => not words.contains("hold ↑") and not words.contains("hold ↓"))
  if run.wave.toppled.has(camp) {
    expect not late.has("")
  } else {
    expect not late.has("Too late to steer clear.")
  }
}

// Whether a camp goes down within five seconds, if the runner tips the domino that they're on.
fn would_tipping_flatten(run: Run) -> Bool {
  var tipped = copy run.wave
  tipped.advance(Load { index: run.runner.index, weight: 45 })
  for _ in 0..600 { tipped.advance(none) }
  tipped.course.camps().any(camp => tipped.toppled.has(camp) and not run.wave.toppled.has(camp))
}

test "a hint to start a wave says that it flattens the camp just when it does" (seed: Seed) {
  var run = Run(calm_desert(seed, 1))
  var landings = Set<Int>()

  // The runner steers clear of the camp, and a copy leaps to each domino that the ring is on.
  while run.ending is none and landings.size < 4 {
    run.advance(Controls { ..guide.controls(run, :spare_camps), leap: false })
    target = run.runner.leap_target(run.wave) else continue
    if run.runner.flight is not none or landings.has(target) { continue }
    landings.add(target)

    var leaper = copy run
    leaper.advance(Controls { leap: true })
    for _ in 0..3 {
      for _ in 0..400 { leaper.advance(Controls {}) }
      words = hint_for(leaper)?.words else ""
      if not words.contains("new wave") { continue }
      expect words.contains("flatten the camp") == would_tipping_flatten(leaper)
      if words.contains("flatten the camp") {
        expect words.contains("Leap back!") == (leaper.runner.leap_target(leaper.wave) is not none)
      }
    }
  }
}

test "past a spared camp, the hint on a standing domino is still to start a new wave" {
  var run = Run(Crossing.broken_road.desert())
  while run.runner.flight?.jump != :leap { run.advance(guide.controls(run, :spare_camps)) }
  while run.runner.flight is not none { run.advance(Controls {}) }
  expect run.camps_spared() == 2 and hint_for(run)?.words == "Hold → to start a new wave from here."
}

test "the hint to leap for the water lasts until the ring is on it, and goes once that's passed" {
  var run = Run(Crossing.broken_road.desert())
  while hint_for(run) != Hint.water { run.advance(guide.controls(run, :steer_to_sure_branch)) }

  water = water_across(run) else panic("there's no water")
  while run.runner.leap_target(run.wave) != water {
    expect hint_for(run) is some(:water | :ease_off)
    run.advance(guide.controls(run, :steer_to_sure_branch))
  }

  expect hint_for(run) is some(:water | :ease_off)
  while run.runner.leap_target(run.wave) == water {
    run.advance(guide.controls(run, :steer_to_sure_branch))
  }

  expect hint_for(run) is none | some(:ease_off)
}

fn near_first_fork() -> BrowserTab {
  tab = start_crossing()
  tab.key_down("up")
  hold(tab, "right", 1500ms)
  wait(200ms)
  hold(tab, "right", 3600ms)
  tab
}

test "a runner who rests before a fork is told to keep up, and then that it's too late"
    with test_tabs {
  set_time_limit(120s)
  tab = near_first_fork()
  expect shown_hint(tab) == "Camp on the near branch! Keep up, and hold ↑ to steer clear."
  wait(500ms)
  tab.key_down("right")
  wait_for_clock(tab, "6.3 s")
  expect shown_hint(tab) == "Too late to steer clear."
  wait_for_clock(tab, "6.9 s")
  expect shown_hint(tab) == "Too late to steer clear."
  wait_for_clock(tab, "7.2 s")
  expect shown_hint(tab) == "" and figures(tab).camps == "0 of 1"
}

test "a runner who keeps up and steers is never told that it's too late" with test_tabs {
  set_time_limit(120s)
  tab = near_first_fork()
  tab.key_down("right")
  for _ in 0..24 {
    wait(100ms)
    expect not shown_hint(tab).contains("Too late")
  }

  expect figures(tab).clock == "7.7 s" and figures(tab).camps == "1 of 1"
}

test "on a camp's domino, the hint says what a new wave would do" with test_tabs {
  set_time_limit(120s)
  tab = start_crossing("Broken Road")
  tab.key_down("down")
  hold(tab, "right", 1500ms)
  wait(200ms)
  hold(tab, "right", 5s)
  wait(800ms)
  hold(tab, "right", 300ms)
  tab.press("space")
  wait(1s)
  expect shown_hint(tab) == "A new wave here would flatten the camp. Leap back!"
  if each(true, false) {
    tab.press("space")
    hold(tab, "right", 2s)
    expect figures(tab).water == "2 of 5" and figures(tab).camps == "2 of 2"
  } else {
    wait(10s)
    expect shown_hint(tab) == "A new wave here will flatten the camp. Hold → to go on."
    hold(tab, "right", 200ms)
    expect figures(tab).camps == "1 of 2"
  }
}
