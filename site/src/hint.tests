import ./level { Level }
import ./rules/desert { Desert }
import ./rules/guide { Tactic }
import ./rules/runner { Controls, Pace }

// The hints that the guide is given, in order and without repeats.
fn hints_on(level: Level, tactic: Tactic) -> List<Hint> {
  var run = Run(Desert(level.recipe())), given = List<Hint>()
  while run.ending is none {
    if hint_for(run) is some(hint) and hint != :ease_off and given.last() != hint {
      given.push(hint)
    }

    run.advance(guide.controls(run, tactic))
  }

  expect hint_for(run) is none
  given
}

expect hints_on(:crossing(:first_light), :topple_both) == [:begin, :fork]
expect hints_on(:crossing(:broken_road), :steer_to_sure_branch) == [:begin, :fork]

expect hints_on(:crossing(:devils_noon), :steer_to_side_branch)[..6]
  == [:begin, :fork, :break_ahead, :leap, :revive, :devil]

test "a runner is warned in time to save themselves, whether they run too hard or not at all" {
  (pace, warning) = each((Pace.forward, Hint.ease_off), (Pace.still, Hint.climb))
  var run = Run(Desert(Level.crossing(:first_light).recipe())), warned_ticks = 0
  run.advance(Controls { pace: :forward })
  while run.ending is none {
    if hint_for(run) == warning { warned_ticks += 1 }
    run.advance(Controls { pace })
  }

  expect warned_ticks >= 80
}
