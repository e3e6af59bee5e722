import ./desert { Recipe }
import ./guide { Tactic }

test "each fork's waypoint is kept as the runner lands on it, and until they land on the next" (
  seed: u32,
  tactic: Tactic,
) {
  var journey = Journey(Desert(Recipe { seed, forks: 2 })), expected: Run? = none, reached = 0
  while journey.run.ending is none {
    was_in_air = journey.run.runner.flight is not none
    journey.advance(guide.controls(journey.run, tactic))

    // The only wide dominoes are the forks, and those where their branches meet.
    domino = journey.run.wave.course.dominoes[journey.run.runner.index]
    has_landed = was_in_air and journey.run.runner.flight is none
    if has_landed and domino.width == 5000 and domino.lane != :fork {
      expected = journey.run
      reached += 1
    }

    expect journey.waypoint?.tick == expected?.tick
  }

  expect reached == 2 and journey.waypoint == expected
}

test "a runner who steps into quicksand where the branches meet hasn't reached the waypoint" {
  var journey = Journey(Desert(Recipe { seed: 9, forks: 1 }))
  while journey.run.ending is none {
    var controls = guide.controls(journey.run, :topple_both)
    is_on_branch = journey.run.wave.course.dominoes[journey.run.runner.index].lane is :far | :near
    if is_on_branch and journey.run.tick % 120 < 65 { controls.pace = :back }
    journey.advance(controls)
  }

  expect journey.run.ending?.fate == :swallowed
  expect journey.run.wave.course.dominoes[journey.run.runner.index].is_meeting()
  expect journey.waypoint is none
}
