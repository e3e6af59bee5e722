import ./level { Level }
import ./rules/desert { Desert }
import ./rules/guide { Tactic }
import ./rules/outlook { is_dead_end }
import ./rules/runner { Controls, Pace }

// The hints that the guide is given, in order and without repeats.
fn hints_on(level: Level, tactic: Tactic) -> List<Hint> {
  var run = Run(Desert(level.recipe())), given = List<Hint>()
  while run.ending is none {
    if hint_for(run) is some(hint) and hint != :ease_off and given.last() != hint {
      given.push(hint)
    }

    run.advance(guide.controls(run, tactic))
  }

  expect hint_for(run) is none
  given
}

expect hints_on(:crossing(:first_light), :topple_both) == [:begin, :fork]
expect hints_on(:crossing(:broken_road), :steer_to_sure_branch) == [:begin, :fork]

expect hints_on(:crossing(:devils_noon), :steer_to_side_branch)[..6]
  == [:begin, :fork, :break_ahead, :leap, :revive, :devil]

test "a runner is warned in time to save themselves, whether they run too hard or not at all" {
  (pace, warning) = each((Pace.forward, Hint.ease_off), (Pace.still, Hint.climb))
  var run = Run(Desert(Level.crossing(:first_light).recipe())), warned_ticks = 0
  run.advance(Controls { pace: :forward })
  while run.ending is none {
    if hint_for(run) == warning { warned_ticks += 1 }
    run.advance(Controls { pace })
  }

  expect warned_ticks >= 80
}

test "a runner who gets to a dead end after the other branch has sunk isn't told to leap" {
  var run = Run(Desert(Level.crossing(:broken_road).recipe()))
  while not is_dead_end(run.wave, run.runner.index) or run.runner.flight is not none {
    var controls = guide.controls(run, :topple_both)
    is_on_branch = run.wave.course.dominoes[run.runner.index].lane is :far | :near
    if is_on_branch and run.tick % 120 < 110 { controls.pace = :back }
    run.advance(controls)
    expect run.ending is none
  }

  expect run.runner.leap_target(run.wave) is none
  expect hint_for(run) == Hint.stranded
}

test "a runner who leaps onto a dead end isn't told to leap until Space would be remembered" {
  var run = Run(Desert(Level.crossing(:broken_road).recipe()))
  while not is_dead_end(run.wave, run.runner.leap_target(run.wave) else 0) {
    run.advance(guide.controls(run, :steer_to_sure_branch))
  }

  run.advance(Controls { leap: true })
  while hint_for(run) != Hint.leap and run.ending is none { run.advance(Controls {}) }

  dead_end = run.runner.index
  run.advance(Controls { leap: true })
  for _ in 0..72 { run.advance(Controls {}) }

  expect is_dead_end(run.wave, dead_end) and run.runner.index != dead_end
}
