import ../rules/desert { Desert, Recipe }
import ../rules/footing { point_on }
import ../rules/wave { Load }
import ./camera { place }

test "a domino is drawn where the rules have it, as it falls, veers and sinks" {
  var wave = Wave(Desert(Recipe { seed: 9, forks: 1 }).course)
  fork = wave.course.dominoes.find_where(domino => domino.lane == :fork) else panic("no fork")
  for _ in 0..500 {
    wave.advance(Load { index: fork, weight: 20, steer: 1 })
    error = Tile(wave, fork).at(0.0, 0.5, 1.0) - place(point_on(wave, fork, thickness))
    expect error.x.abs() + error.y.abs() + error.z.abs() < 0.04
  }

  expect wave.pieces[fork].sunk > 0 and wave.pieces[fork].pose.veer > 0
}
