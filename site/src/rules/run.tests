import ./course { Course, Rank, Slab }
import ./samples { broken, forked_course, whole }
import ./weight { ticks_per_second }

const forward = Controls { pace: :forward }

// A straight row with water above domino 2.
fn row(length: Int, take devils: List<Devil> = []) -> Run {
  ranks = List.filled_by(length - 1, index => Rank { main: Slab { has_water: index == 1 } })
  Run(Desert { course: Course(ranks), devils })
}

fn Run.hold(edit self, controls: Controls, seconds: Int) {
  for _ in 0..seconds * ticks_per_second { @advance(controls) }
}

test "the clock waits for the first domino" {
  var run = row(4)
  run.hold(Controls {}, 5)
  expect run.race_ticks == 0 and run.ending is none
  run.hold(forward, 1)
  expect run.race_ticks == 120
}

test "running along a short row collects its water and reaches the oasis" {
  var run = row(4)
  run.hold(forward, 10)
  expect run.ending?.fate == :arrived and run.toppled() == 4
  expect run.water.size == 1
}

test "a runner who never eases off goes over an edge" {
  var run = row(40)
  run.hold(forward, 30)
  expect run.ending?.fate == :overbalanced
}

test "a runner who's left behind sinks, and the rest of the wave isn't counted" {
  var run = row(20)
  run.advance(forward)
  run.hold(Controls {}, 30)
  expect run.ending?.fate == :swallowed and run.water.size == 0
  expect run.toppled() < 8 and run.wave.toppled.size == 20
}

test "a runner who has dropped behind can climb back to the crest, but has missed the water" {
  var run = row(12)
  run.advance(forward)
  while run.wave.toppled.size < 4 { run.advance(Controls {}) }

  while not run.runner.is_leaning_out or run.runner.index + 1 < run.wave.toppled.size {
    run.advance(forward)
    expect run.ending is none
  }

  expect run.runner.index > 2 and run.water.size == 0
}

test "a dust devil blows the runner away, and leaves the dominoes standing" {
  var run = row(3, devils: [Devil { x: 0, y: 0, head_start: 180 }])
  run.hold(Controls {}, 1)
  expect run.ending is none
  run.hold(Controls {}, 5)
  expect run.ending?.fate == :blown_away and run.wave.toppled.size == 0
}

test "a dust devil catches a runner in the middle of a step too" {
  var run = row(3, devils: [Devil { x: 1000, y: 0, head_start: 250 }])
  run.hold(forward, 5)
  expect run.ending?.fate == :blown_away and run.runner.flight is not none
}

test "an ending has the tick and the place at which the sand or the oasis was reached" {
  var run = row(each(1, 20))
  run.advance(forward)
  var before = copy run
  while run.ending is none {
    before = copy run
    run.advance(Controls {})
  }

  expect run.ending?.tick == run.tick and run.ending?.place == run.feet()
  if run.wave.pieces.size == 1 {
    expect run.ending?.fate == :arrived
    expect before.wave.pieces[0].pose.tilt < 50 * degree <= run.wave.pieces[0].pose.tilt
  } else {
    expect run.ending?.fate == :swallowed and before.feet().z >= -600 > run.feet().z
  }
}

test "a leap to a dead end that lies flat is refused before the sand could take the runner" {
  // The far branch ends with its first domino, 2, and the near one begins with 3.
  var run = Run(Desert { course: forked_course([whole, broken, broken]) }), deepest = 0
  while run.runner.index != 3 { run.advance(forward) }

  while run.wave.pieces[2].pose.sunk < 1000 {
    run.advance(Controls { pace: :back })
    if run.runner.flight is not none or run.runner.leap_target(run.wave) != 2 { continue }
    deepest = run.wave.pieces[2].pose.sunk
    var leaper = copy run
    leaper.advance(Controls { leap: true })
    while leaper.runner.flight is not none { leaper.advance(Controls {}) }

    expect leaper.runner.index == 2 and leaper.ending is none
  }

  expect deepest > 500
}

// A straight row with camps at dominoes 1 and 12.
fn row_with_camps() -> Run {
  ranks = List.filled_by(13, index => Rank { main: Slab { has_camp: index is 0 | 11 } })
  Run(Desert { course: Course(ranks) })
}

test "a camp is flattened on the tick that a neighbor pushes its domino, and the run goes on" {
  var run = row_with_camps()
  run.advance(forward)
  while not run.wave.toppled.has(1) {
    expect run.camps_spared() == 2
    run.advance(Controls {})
  }

  expect run.camps_spared() == 1 and run.runner.index == 0
  run.hold(forward, 15)
  expect run.ending?.fate == :arrived and run.camps_spared() == 0
}

test "a camp that the wave reaches after the ending still counts as spared" {
  var run = row_with_camps()
  run.advance(forward)
  run.hold(Controls {}, 30)
  expect run.ending?.fate == :swallowed and run.wave.toppled.has(12)
  expect run.flattened.keys() == [1] and run.camps_spared() == 1
}

test "a camp that starts to fall on the very tick of the ending is flattened" {
  var calm = row_with_camps()
  while not calm.wave.toppled.has(1) { calm.advance(forward) }

  // This devil's path is so far off that it reaches the runner only at the top of its sweep.
  feet = calm.feet()
  for head_start in 0..720 {
    devil = Devil { x: feet.x, y: -12_000, head_start }
    if not devil.catches(feet, calm.tick) or devil.catches(feet, calm.tick - 1) { continue }
    var run = Run(Desert { course: calm.wave.course, devils: [devil] })
    run.hold(forward, 5)
    expect run.ending?.tick == calm.tick and run.camps_spared() == 1
    return
  }

  panic("no devil arrives on that tick")
}
