import ./course { Course, Rank, Slab }
import ./samples { forked_row }

const forward = Controls { pace: :forward }

// Moves the runner while the dominoes stay as they are.
fn Runner.hold(edit self, wave: Wave, controls: Controls, ticks: Int) {
  for _ in 0..ticks { @advance(wave, controls) }
}

test "the runner stops at the edge of a standing domino, and wobbles until they ease off" {
  wave = forked_row(2)
  var runner = Runner {}
  runner.hold(wave, forward, 111)
  expect runner.feet(wave) == Point { x: 0, y: 0, z: 7000 }
  expect runner.index == 0 and runner.wobble == 600 and runner.load()?.weight == 60
  runner.hold(wave, Controls {}, 34)
  expect runner.wobble == 0 and runner.load()?.weight == 15
}

test "hanging back takes the runner to the heel and no further" {
  wave = forked_row(2)
  var runner = Runner {}
  expect runner.load()?.weight == 0
  runner.hold(wave, Controls { pace: :back }, 200)
  expect runner.feet(wave) == Point { x: -1300, y: 0, z: 7000 } and runner.load()?.weight == -60
}

test "where a fork meets both branches, the runner takes the side that they last leaned to" {
  (steer, branch) = each((1, 2), (-1, 3), (0, 3))
  var wave = forked_row(2), runner = Runner { index: 1 }
  runner.advance(wave, Controls { steer })
  while runner.index == 1 {
    runner.advance(wave, forward)
    wave.advance(runner.load())
  }

  expect runner.index == branch
}

test "a leap goes straight across, and the runner weighs nothing on the way" {
  wave = forked_row(2)
  var runner = Runner { index: 5 }
  runner.advance(wave, Controls { leap: true })
  runner.hold(wave, Controls {}, 36)
  expect runner.index == 4 and runner.load() is none
  expect runner.feet(wave) == Point { x: 13_750, y: 0, z: 10_200 }
  runner.hold(wave, Controls {}, 100)
  expect runner.feet(wave) == Point { x: 13_750, y: 3300, z: 7000 }
}

test "there's nowhere to leap to from the trunk" {
  var runner = Runner { index: each(0, 1) }
  runner.advance(forked_row(2), Controls { leap: true })
  expect runner.flight is none
}

test "a leap reaches 7 m along the other branch, and no further" {
  wave = forked_row(2)

  // The heels of the far branch are at 8300 and 13100.
  expect [1299, 1300, 10_699, 10_701, 20_100, 20_101].map(x => leap_target(wave, 3, x))
    == [none, 2, 2, 4, 4, none]
}

test "a leap doesn't land at another fork, even one that's in range" {
  fork = Rank { spacing: 40, main: Slab { lane: :fork } }
  (far, near) = (Slab { lane: :far }, Slab { lane: :near })
  wave = Wave(Course([fork, Rank { main: near }, fork, Rank { spacing: 40, main: far }]))
  expect leap_target(wave, 2, point_on(wave, 4, 0).x) is none
  expect leap_target(wave, 4, point_on(wave, 2, 0).x) is none
}

test "a leap that's asked for just before landing is made on landing" {
  wave = forked_row(2)
  var runner = Runner { index: 5, flight: Flight { jump: :step, from: point_on(wave, 3, 0) } }
  runner.advance(wave, Controls { leap: true })
  runner.hold(wave, Controls {}, 26)
  expect runner.index == 4
}

test "a leap that can't be made within a quarter of a second is forgotten" {
  wave = forked_row(2)
  var runner = Runner { index: 5 }
  runner.advance(wave, Controls { leap: true })
  runner.advance(wave, Controls { leap: true })
  runner.hold(wave, Controls {}, 200)
  expect runner.index == 4
}

test "a branch that has sunk can't be leapt to or stepped onto" {
  var wave = forked_row(2)
  for _ in 0..1500 { wave.advance(Load { index: 2, weight: 15 }) }

  expect wave.pieces[2].is_buried() and wave.pieces[4].is_buried()
  expect Runner { index: 5 }.leap_target(wave) is none

  // The fork is steered toward the sunken branch, so it misses the other.
  for _ in 0..1500 {
    wave.advance(Load { index: 1, weight: 15, steer: 1 })
    if wave.pieces[1].pose.veer > 900 { expect step_target(wave, 1, :far) is none }
  }
}
