import ./course { Rank }
import ./desert { Desert, Recipe }
import ./outline { air_between, outline }
import ./samples { first_fork, forked_row }
import ./weight { ticks_per_second }

fn straight_row(length: Int) -> Wave { Wave(Course(List.filled(length - 1, Rank {}))) }

fn Wave.nudge(edit self) { @advance(Load { index: 0, weight: 1 }) }

fn Wave.play(edit self, seconds: Int, load: Load? = none) {
  for _ in 0..seconds * ticks_per_second { @advance(load) }
}

fn Wave.fallen(self) -> List<Bool> { List.filled_by(@pieces.size, index => @toppled.has(index)) }

// How many ticks domino 2 takes to reach domino 3, with this weight on it.
fn ticks_to_fall(weight: Weight) -> Int {
  var wave = straight_row(6), ticks = 0
  wave.nudge()
  while wave.toppled.size < 3 { wave.advance(none) }

  while wave.toppled.size < 4 {
    wave.advance(Load { index: 2, weight })
    ticks += 1
  }

  ticks
}

test "nothing falls by itself, or under weight that's level or behind" {
  var wave = straight_row(3)
  wave.play(2)
  wave.play(2, Load { index: 0, weight: 0 })
  wave.play(2, Load { index: 1, weight: -60, steer: 1 })
  expect wave == straight_row(3)
}

test "weight topples the domino that it's on, and those after it, and they all sink" {
  var wave = straight_row(4)
  wave.play(15, Load { index: 1, weight: 15 })
  expect wave.fallen() == [false, true, true, true] and wave.toppled.size == 3
  expect wave.pieces.map(piece => piece.is_buried()) == [false, true, true, true]
}

test "leaning forward hurries a fall, and hanging back stalls it, by enough to matter" {
  unridden = ticks_to_fall(0)
  expect 4 * ticks_to_fall(60) < 3 * unridden
  expect ticks_to_fall(-60) > 2 * unridden
}

test "a fork topples the branches that it's steered into" {
  steer = each(-1, 0, 1)
  var wave = forked_row(1)
  wave.nudge()
  wave.play(12, Load { index: 1, weight: 0, steer })
  expect wave.fallen() == [true, true, steer >= 0, steer <= 0]
}

test "a domino never passes through the one that it leans on" {
  var wave = straight_row(6)
  wave.nudge()
  for _ in 0..12 * ticks_per_second {
    wave.advance(Load { index: 3, weight: -60 })
    for index in 1..6 {
      if wave.pieces[index].pose.sunk == 0 {
        expect clearance(wave.body(index - 1), wave.body(index)) > -50
      }
    }
  }
}

test "a fork rests on the branch that's held back, while the other falls away" {
  held = each(2, 3)
  var wave = forked_row(1)
  wave.nudge()
  while wave.pieces[1].pose.sunk == 0 {
    wave.advance(Load { index: held, weight: -60 })
    (course, pieces) = (wave.course, wave.pieces)
    expect air_between(outline(course, pieces, 1), outline(course, pieces, held)) > -50.0
  }
}

test "only the domino under the runner feels their weight" {
  (ridden, falling) = each((0, 2), (5, 1))
  var wave = straight_row(6)
  wave.advance(Load { index: falling, weight: 1 })
  var unridden = copy wave
  wave.play(2, Load { index: ridden, weight: -60 })
  unridden.play(2)
  expect wave == unridden
}

test "one nudge takes the wave to the end, and spares just what's beyond a break" {
  var wave = Wave(Desert(Recipe { seed: u32(each(0..12)), forks: 2, widest_spacing: 64 }).course)
  wave.nudge()
  wave.play(90)
  for index, domino in wave.course.dominoes {
    is_in_reach = domino.behind.any(
      before => wave.toppled.has(before) and domino.x - wave.course.dominoes[before].x < 8000
    )
    expect wave.pieces[index].is_buried() == (index == 0 or is_in_reach)
  }

  expect wave.pieces[wave.course.last()].is_buried()
}

test "only a fork can be steered" {
  var wave = straight_row(2)
  wave.play(1, Load { index: 0, weight: 15, steer: 1 })
  expect wave.pieces[0].pose.tilt > 0 and wave.pieces[0].pose.veer == 0
}

// Rounding once left each of these a millimeter short of its neighbor, for as long as it was
// ridden.
test "hanging back slows a fall, but never stops it" {
  (seed, index, weight) = each((1, 31, -60), (1, 31, -45), (3, 44, -45), (7, 87, -30))
  var wave = Wave(Desert(Recipe { seed: u32(seed), forks: 3, widest_spacing: 62 }).course)
  wave.advance(Load { index, weight: 30 })
  wave.play(19, Load { index, weight })
  expect wave.toppled.size > 1
}

test "after any steering, partial or reversed, a fork topples just the branches in its way" (
  seed: u32,
  rides: List<(Steer, Weight, u8)>,
) {
  var wave = Wave(Desert(Recipe { seed, forks: 1, widest_spacing: 64 }).course)
  fork = first_fork(wave.course)
  wave.advance(Load { index: fork, weight: 1 })
  for (steer, weight, ticks) in rides {
    for _ in 0..ticks % 64 { wave.advance(Load { index: fork, weight, steer }) }
  }

  wave.play(6)

  // The fork is 5 m wide and the branches are 3.2 m apart, so it clears one at 0.9 m.
  veer = wave.pieces[fork].pose.veer
  for branch in wave.course.ahead_of(fork) {
    is_far = wave.course.dominoes[branch].lane == :far
    expect wave.toppled.has(branch) == if is_far { veer > -900 } else { veer < 900 }
  }
}

test "steering can be taken back until the fork is about to land" {
  (away, back, fallen) = each(
    (19, 0, [true, true]),
    (20, 0, [true, false]),
    (25, 10, [true, true]),
    (25, 45, [false, true]),
  )
  var wave = forked_row(1)
  wave.advance(Load { index: 1, weight: 1 })
  for _ in 0..away { wave.advance(Load { index: 1, weight: 0, steer: 1 }) }
  for _ in 0..back { wave.advance(Load { index: 1, weight: 0, steer: -1 }) }
  while wave.pieces[1].pose.tilt < 22 * degree { wave.advance(none) }
  wave.play(5, Load { index: 1, weight: 0, steer: each(-1, 1) })
  expect wave.fallen()[2..] == fallen
}
