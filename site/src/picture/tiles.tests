import ../rules/course { Rank }
import ../rules/desert { Desert, Recipe }
import ../rules/footing { point_on }
import ../rules/samples { broken, first_fork, forked_course, whole }
import ../rules/wave { Load, Steer }
import ./camera { place }

test "a domino is drawn where the rules have it, as it falls, veers and sinks" {
  var wave = Wave(Desert(Recipe { seed: 9, forks: 1 }).course)
  fork = first_fork(wave.course)
  for _ in 0..500 {
    wave.advance(Load { index: fork, weight: 20, steer: 1 })
    error = Tile(wave, fork).at(0.0, 0.5, 1.0) - place(point_on(wave, fork, thickness))
    expect error.x.abs() + error.y.abs() + error.z.abs() < 0.04

    // This is halfway down the back, where the runner climbs.
    half = wave.course.dominoes[fork].height / 2
    miss = Tile(wave, fork).at(1.0, 0.5, 0.5) - place(point_on(wave, fork, -half))
    expect miss.x.abs() + miss.y.abs() + miss.z.abs() < 0.04
  }

  expect wave.pieces[fork].pose.sunk > 0 and wave.pieces[fork].pose.veer > 0
}

test "a fork is teal, and only the domino before a break is red" {
  wave = Wave(forked_course([whole, broken, whole]))
  expect List.filled_by(7, index => glaze_of(wave, index))
    == [:ivory, :teal, :red, :ivory, :ivory, :ivory, :ivory]
}

test "only a camp's domino is purple" {
  wave = Wave(Desert(Recipe { seed: 9, forks: 1 }).course)
  expect List.filled_by(43, index => index).filter(index => glaze_of(wave, index) == :purple)
    == [12]
}

test "a fork that leaves a branch standing isn't drawn falling through it" {
  var wave = Wave(forked_course([Rank { ..whole, spacing: 40 }]))
  wave.advance(Load { index: 1, weight: 1 })
  for _ in 0..each(20, 40) { wave.advance(Load { index: 1, weight: 0, steer: 1 }) }
  while wave.pieces[1].pose.sunk == 0 { wave.advance(none) }

  // Nearly halfway up the fork, its near edge is level with the near branch's first domino.
  (edge, branch) = (Tile(wave, 1).at(0.0, 0.0, 0.46), Tile(wave, 3))
  expect not wave.toppled.has(3) and branch.at(1.0, 1.0, 0.0).x < edge.x < branch.pivot.x
  expect edge.y > branch.at(1.0, 1.0, 0.0).y - 0.001
}

// Whether a point on a grid over the front or back of one tile is inside another that's upright, by
// more than the 30 mm that the rules' sines may be out.
fn Tile.cuts_into(self, standing: Tile) -> Bool {
  (low, high) = (standing.at(1.0, 0.0, 0.0), standing.at(0.0, 1.0, 1.0))
  for back in [0.0, 1.0] {
    for across in 0..=2 {
      for up in 0..=20 {
        Vector { x, y, z } = @at(back, F64(across) / 2.0, F64(up) / 20.0)
        if low.x + 0.03 < x < high.x - 0.03
            and low.y + 0.03 < y < high.y - 0.03
            and low.z < z < high.z - 0.03 {
          return true
        }
      }
    }
  }

  false
}

test "however a fork is steered, no domino is drawn inside one that's left standing" (
  seed: u32,
  steer: Steer,
  steering_ticks: u8,
) {
  var wave = Wave(Desert(Recipe { seed, forks: 1, widest_spacing: 64 }).course)
  dominoes = copy wave.course.dominoes
  fork = first_fork(wave.course)
  wave.advance(Load { index: fork - 1, weight: 1 })
  while not wave.toppled.has(fork) { wave.advance(none) }
  for _ in 0..steering_ticks % 48 { wave.advance(Load { index: fork, weight: -60, steer }) }

  while wave.toppled.keys().any(index => not wave.pieces[index].is_buried()) {
    for _ in 0..10 { wave.advance(none) }

    for falling in wave.toppled {
      if wave.pieces[falling].is_buried() { continue }
      for index, domino in dominoes {
        if wave.toppled.has(index) or (domino.x - dominoes[falling].x).abs() > 12_000 { continue }
        expect not Tile(wave, falling).cuts_into(Tile(wave, index))
      }
    }
  }
}
