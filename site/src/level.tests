import ./rules/desert { Desert }
import ./rules/guide
import ./rules/run { Run }
import ./rules/runner { Controls, wobble_limit }
import ./rules/score { Goals, Score }

// Plays as a person might: they decide only five times a second, and never rest in the air.
fn play_slowly(level: Level) -> Run {
  var run = Run(Desert(level.recipe())), controls = Controls {}
  while run.ending is none and run.tick < 36_000 {
    if run.tick % 24 == 0 {
      controls = guide.controls(run, :steer_to_side_branch)
      is_tired = run.runner.wobble > wobble_limit * 6 / 10
      if controls.pace != :back {
        controls.pace = if is_tired { :still } else { :forward }
      }
    }

    run.advance(controls)
  }

  run
}

test "every star of every crossing can be won in one run, at a person's speed" {
  run = play_slowly(:crossing(each(Crossing.all)))
  score = Score.of(run) else panic("the run didn't reach the oasis")
  expect Goals(run.wave.course).stars(score) == 3
}

test "wild deserts can be crossed at a person's speed" {
  expect play_slowly(:wild(each(1, 2, 3, 77, 1234, 999_999))).ending?.fate == :arrived
}

test "the crossings bring in one trouble at a time" {
  [first, second, third, ..] = Crossing.all.map(
    crossing => Desert(Level.crossing(crossing).recipe())
  ) else panic("too few crossings")
  expect first.rubble.is_empty() and first.devils.is_empty()
  expect not second.rubble.is_empty() and second.devils.is_empty()
  expect third.devils.size == 3
}

expect Level.crossing(:first_light).next() == Level.crossing(:broken_road)
expect Level.crossing(:moon_run).next() is none and Level.wild(5).next() is none
