import ./level { Level, Seed }
import ./rules/desert { Desert, Recipe }
import ./rules/guide { Tactic }
import ./rules/outlook { is_dead_end }
import ./rules/runner { Controls, Pace }
import ./rules/wave { Steer }

// The hints that the guide is given, in order and without repeats.
fn hints_on(level: Level, tactic: Tactic) -> List<Hint> {
  var run = Run(Desert(level.recipe())), given = List<Hint>()
  while run.ending is none {
    if hint_for(run) is some(hint) and hint != :ease_off and given.last() != hint {
      given.push(hint)
    }

    run.advance(guide.controls(run, tactic))
  }

  expect hint_for(run) is none
  given
}

expect hints_on(:crossing(:first_light), :topple_both) == [:begin, :near_camp]

expect hints_on(:crossing(:broken_road), :steer_to_sure_branch)
  == [:begin, :far_camp, :water, :near_camp, :water]

expect hints_on(:crossing(:broken_road), :spare_camps)
  == [:begin, :far_camp, :break_ahead, :leap, :revive, :near_camp, :water, :break_ahead, :leap]

expect hints_on(:crossing(:devils_noon), :steer_to_side_branch)[..6]
  == [:begin, :far_camp, :break_ahead, :leap, :revive, :devil]

test "a runner is warned in time to save themselves, whether they run too hard or not at all" {
  (pace, warning) = each((Pace.forward, Hint.ease_off), (Pace.still, Hint.climb))
  var run = Run(Desert(Level.crossing(:first_light).recipe())), warned_ticks = 0
  run.advance(Controls { pace: :forward })
  while run.ending is none {
    if hint_for(run) == warning { warned_ticks += 1 }
    run.advance(Controls { pace })
  }

  expect warned_ticks >= 80
}

test "a runner who gets to a dead end after the other branch has sunk isn't told to leap" {
  var run = Run(Desert(Level.crossing(:broken_road).recipe()))
  while not is_dead_end(run.wave, run.runner.index) or run.runner.flight is not none {
    var controls = guide.controls(run, :topple_both)
    is_on_branch = run.wave.course.dominoes[run.runner.index].lane is :far | :near
    if is_on_branch and run.tick % 120 < 110 { controls.pace = :back }
    run.advance(controls)
    expect run.ending is none
  }

  expect run.runner.leap_target(run.wave) is none
  expect hint_for(run) == Hint.stranded
}

test "a runner who leaps onto a dead end isn't told to leap until Space would be remembered" {
  var run = Run(Desert(Level.crossing(:broken_road).recipe()))
  while not is_dead_end(run.wave, run.runner.leap_target(run.wave) else 0) {
    run.advance(guide.controls(run, :steer_to_sure_branch))
  }

  run.advance(Controls { leap: true })
  while hint_for(run) != Hint.leap and run.ending is none { run.advance(Controls {}) }

  dead_end = run.runner.index
  run.advance(Controls { leap: true })
  for _ in 0..72 { run.advance(Controls {}) }

  expect is_dead_end(run.wave, dead_end) and run.runner.index != dead_end
}

test "whoever holds the key that the fork's hint names spares every camp" (seed: Seed) {
  var run = Run(Desert(Recipe { ..Level.wild(seed).recipe(), forks: 2, has_devils: false }))
  var steer: Steer = 0
  while run.ending is none {
    words = hint_for(run)?.words else ""
    if words.contains("↑") { steer = 1 } else if words.contains("↓") { steer = -1 }
    run.advance(Controls { ..guide.controls(run, :topple_both), steer })
  }

  expect run.ending?.fate == :arrived and run.camps_spared() == 2
}

test "the hint to leap for the water lasts until the ring is on it, and goes once that's passed" {
  var run = Run(Desert(Level.crossing(:broken_road).recipe()))
  while hint_for(run) != Hint.water { run.advance(guide.controls(run, :steer_to_sure_branch)) }

  water = water_across(run) else panic("there's no water")
  while run.runner.leap_target(run.wave) != water {
    expect hint_for(run) is some(:water | :ease_off)
    run.advance(guide.controls(run, :steer_to_sure_branch))
  }

  expect hint_for(run) is some(:water | :ease_off)
  while run.runner.leap_target(run.wave) == water {
    run.advance(guide.controls(run, :steer_to_sure_branch))
  }

  expect hint_for(run) is none | some(:ease_off)
}
