import ./angle { right_angle }
import ./desert { Desert, Recipe }

fn played(recipe: Recipe, tactic: Tactic) -> Run {
  var run = Run(Desert(recipe))
  play(edit run, tactic)
  run
}

test "deserts can be crossed whatever is done at their forks" {
  recipe = Recipe { seed: u32(each(0..20)), forks: 3, widest_spacing: 64, has_devils: true }
  expect played(recipe, each(Tactic.all)).ending?.fate == :arrived
}

// Steers into a broken branch, and rides its last domino until that lies flat.
fn stalled(seed: u32) -> Run? {
  var run = Run(Desert(Recipe { seed, forks: 1 }))
  while run.ending is none {
    index = run.runner.index
    if not is_dead_end(run.wave, index) {
      run.advance(controls(run, :steer_to_side_branch))
    } else if run.wave.pieces[index].pose.tilt < right_angle {
      run.advance(Controls { pace: if run.wave.toppled.has(index) { :still } else { :forward } })
    } else {
      return run
    }
  }

  expect run.ending?.fate == :arrived
  none
}

test "a stalled wave can be escaped by a leap, and by nothing else" {
  var stalls = 0
  for seed in 0..20 {
    run = stalled(u32(seed)) else continue
    stalls += 1
    for pace in Pace.all {
      var stayer = copy run
      while stayer.ending is none { stayer.advance(Controls { pace }) }

      expect stayer.ending?.fate == :swallowed and stayer.toppled() == run.toppled()
    }

    var leaper = copy run
    play(edit leaper, :steer_to_side_branch)
    expect leaper.ending?.fate == :arrived
  }

  expect stalls >= 10
}

test "whatever a player does partway through, the run can be played on to an ending" (
  seed: u32,
  seconds: u8,
  whims: List<(Controls, u8)>,
) {
  var run = Run(Desert(Recipe { seed, forks: 1, has_devils: true }))
  for _ in 0..Int(seconds % 16) * 120 { run.advance(controls(run, :topple_both)) }

  for (whim, ticks) in whims {
    for _ in 0..ticks { run.advance(whim) }
  }

  play(edit run, :steer_to_side_branch)
  expect run.ending is not none
}

test "a run can be played on after a long wait at the start" {
  var run = Run(Desert(Recipe { seed: 0, forks: 1, has_devils: true }))
  for _ in 0..33_214 { run.advance(Controls {}) }

  play(edit run, :steer_to_side_branch)
  expect run.ending?.fate == :arrived
}

test "a runner who never hangs back is sometimes caught by a devil" {
  var caught = 0
  for seed in 0..10 {
    var run = Run(Desert(Recipe { seed: u32(seed), forks: 3, has_devils: true }))
    while run.ending is none {
      wise = controls(run, :steer_to_sure_branch)
      run.advance(if wise.pace == :back { Controls { pace: :forward } } else { wise })
    }

    if run.ending?.fate == :blown_away { caught += 1 }
  }

  expect 3 <= caught <= 9
}

test "every camp can be spared by steering away, and leaping past it for the water" {
  recipe = Recipe { seed: u32(each(0..10)), forks: 2, has_first_camp_by_water: each(true, false) }
  run = played(recipe, :spare_camps)
  expect run.ending?.fate == :arrived and run.camps_spared() == 2 and run.water.size == 5
}

test "a camp is flattened when the runner is on the other branch" {
  run = played(Recipe { seed: 9, forks: 1 }, :topple_both)
  expect run.ending?.fate == :arrived and run.water.size == 3 and run.camps_spared() == 0
}

test "a runner can land on a camp's domino and leave it standing, until they run" {
  // This is Broken Road, whose second camp is at domino 47.
  var run = Run(Desert(Recipe { seed: 6, forks: 2, widest_spacing: 56 }))
  while run.runner.leap_target(run.wave) != 47 { run.advance(controls(run, :spare_camps)) }

  run.advance(Controls { pace: :back, leap: true })
  while run.runner.index != 47 { run.advance(Controls { pace: :back }) }
  for _ in 0..2400 { run.advance(Controls { pace: :back }) }

  expect run.runner.flight is none and run.ending is none and run.camps_spared() == 2
  run.advance(Controls { pace: :forward })
  expect run.ending is none and run.camps_spared() == 1
}
