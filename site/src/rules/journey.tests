import ./desert { Recipe }
import ../level { Crossing }
import ./guide { Tactic }
import ./score { Goals, Score }

test "each fork's waypoint is kept as the runner lands on it, and until they land on the next" (
  seed: u32,
  tactic: Tactic,
) {
  var journey = Journey(Desert(Recipe { seed, forks: 2 })), expected: Run? = none, reached = 0
  while journey.run.ending is none {
    was_in_air = journey.run.runner.flight is not none
    journey.advance(guide.controls(journey.run, tactic))

    // The only wide dominoes are the forks, and those where their branches meet.
    domino = journey.run.wave.course.dominoes[journey.run.runner.index]
    has_landed = was_in_air and journey.run.runner.flight is none
    if has_landed and domino.width == 5000 and domino.lane != :fork {
      expected = journey.run
      reached += 1
    }

    expect journey.waypoint?.tick == expected?.tick
  }

  expect reached == 2 and journey.waypoint == expected
}

test "a runner who steps into quicksand where the branches meet hasn't reached the waypoint" {
  var journey = Journey(Desert(Recipe { seed: 9, forks: 1 }))
  while journey.run.ending is none {
    var controls = guide.controls(journey.run, :topple_both)
    is_on_branch = journey.run.wave.course.dominoes[journey.run.runner.index].lane is :far | :near
    if is_on_branch and journey.run.tick % 120 < 65 { controls.pace = :back }
    journey.advance(controls)
  }

  expect journey.run.ending?.fate == :swallowed
  expect journey.run.wave.course.dominoes[journey.run.runner.index].is_meeting()
  expect journey.waypoint is none
}

// Follows the guide to the next waypoint, or to an ending.
fn Journey.run_on(edit self) {
  @go_on()
  latest = @waypoint?.tick
  while @waypoint?.tick == latest and @run.ending is none {
    @advance(guide.controls(@run, :spare_camps))
  }
}

fn Journey.let_go(edit self) {
  @go_on()
  while @run.ending is none { @advance(Controls {}) }
}

test "there's no going back during a run, after a loss before any waypoint, or after arriving" {
  var early = Journey(Crossing.first_light.desert())
  early.advance(Controls { pace: :forward })
  early.let_go()
  expect early.run.ending?.fate == :swallowed and not early.can_go_back()

  var journey = Journey(Crossing.first_light.desert())
  journey.run_on()
  expect journey.waypoint is not none and not journey.can_go_back()
  journey.run_on()
  expect journey.run.ending?.fate == :arrived and not journey.can_go_back()
}

// Each try is some controls, with how many ticks they're held for.
type Tries = List<List<(Controls, u8)>> where it.size <= 3

test "going back gives the same moment every time, whatever was done after it" (tries: Tries) {
  var journey = Journey(Crossing.devils_noon.desert())
  journey.run_on()
  moment = journey.run.picked_up()
  for whims in tries {
    for (whim, ticks) in whims {
      for _ in 0..ticks { journey.advance(whim) }
    }

    while journey.run.ending is none { journey.advance(Controls { pace: :forward }) }
    if journey.waypoint?.runner.index != moment.runner.index { return }

    journey.go_back()
    for _ in 0..600 { journey.advance(Controls { pace: :forward }) }

    expect journey.run == moment
    journey.go_on()
  }
}

test "each waypoint replaces the one before" {
  var journey = Journey(Crossing.moon_run.desert())
  meetings = List
    .filled_by(journey.run.wave.pieces.size, index => index)
    .filter(index => journey.run.wave.course.dominoes[index].behind.size == 2)
  for meeting in meetings {
    journey.run_on()
    journey.let_go()
    journey.go_back()
    expect journey.run.runner.index == meeting
  }

  expect meetings.size == 5
}

test "going back wins the same figures and stars as one run would have, but not Flawless" {
  var straight = Journey(each(Crossing.all).desert())
  straight.run_on()
  var mended = copy straight
  mended.let_go()
  mended.go_back()
  while straight.run.ending is none { straight.run_on() }
  while mended.run.ending is none { mended.run_on() }

  whole = Score.of(straight.run) else panic("the run didn't reach the oasis")
  expect whole.is_flawless and Goals(mended.run.wave.course).stars(whole) == 4
  expect Score.of(mended.run) == Score { ..whole, is_flawless: false }
}
