import ../level { Crossing, Level }
import ../rules/guide
import ../rules/outlook { next_fork }
import ../rules/run { Run }
import ../rules/wave { Load }
import ./camera { Camera, followed, running_lead }

const screens = [(320.0, 568.0), (390.0, 844.0), (568.0, 320.0), (768.0, 1024.0), (1280.0, 720.0)]

fn expect_camps_in_view(level: Level) {
  var run = Run(level.desert()), focus = Vector {}
  camps = run.wave.course.camps()
  while run.ending is none {
    run.advance(guide.controls(run, :spare_camps))
    focus = followed(focus, run.feet(), running_lead)
    fork = next_fork(run) else continue
    camp = camps.first_where(index => index > fork) else panic("the fork has no camp")
    for (width, height) in screens {
      top = Camera(focus, width, height).project(Tile(run.wave, camp).at(0.5, 0.5, 1.0))
      expect 0.2 * width < top.x < width and 0.3 * height < top.y < 0.7 * height
    }
  }
}

// The camps of these two wild deserts are the furthest off, of the first 20,000.
test "a camp's domino is on the screen from two dominoes before its fork" {
  for crossing in Crossing.all { expect_camps_in_view(:crossing(crossing)) }
  for seed in [9292, 13_075] { expect_camps_in_view(:wild(seed)) }
}

test "tents stand until their domino falls, and then collapse as the campers run clear" {
  var wave = Wave(Crossing.first_light.desert().course)
  index = wave.course.camps()[0]
  wave.advance(Load { index: index + 2, weight: 1 })
  for _ in 0..300 { wave.advance(none) }

  expect ridge(Camp(wave, index)) > 2.0 and Camp(wave, index).meters_fled == 0.0
  wave.advance(Load { index, weight: 1 })
  while wave.pieces[index].pose.sunk == 0 { wave.advance(none) }

  expect ridge(Camp(wave, index)) < 0.3 and Camp(wave, index).meters_fled > 4.0
}

fn ridge(camp: Camp) -> F64 { camp.tents()[0][2].corners[2].z }
