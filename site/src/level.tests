import codec
import sha256 { sha256 }
import ./rules/desert { Desert }
import ./rules/domino { Domino, Lane }
import ./rules/guide { Tactic }
import ./rules/run { Run }
import ./rules/runner { Controls }
import ./rules/score { Goals, Score }
import ./twin { human_controls, ticks_per_beat }

// Plays as a person might: they decide only five times a second, and never rest in the air.
fn play_slowly(level: Level, tactic: Tactic = :steer_to_side_branch) -> Run {
  var run = Run(level.desert()), controls = Controls {}
  while run.ending is none and run.tick < 36_000 {
    if run.tick % ticks_per_beat == 0 { controls = human_controls(run, tactic) }
    run.advance(controls)
  }

  run
}

test "every star of every crossing can be won in one run, at a person's speed" {
  run = play_slowly(:crossing(each(Crossing.all)), tactic: :spare_camps)
  score = Score.of(run) else panic("the run didn't reach the oasis")
  expect Goals(run.wave.course).stars(score) == 4 and score.is_flawless
}

test "steering to the water at every fork wins the other three stars, and flattens every other camp" {
  crossing = each(Crossing.all)
  run = play_slowly(:crossing(crossing))
  score = Score.of(run) else panic("the run didn't reach the oasis")
  goals = Goals(run.wave.course)
  expect goals.has_all_water(score) and goals.is_within_par(score)
  expect score.camps == (crossing.forks + 1) / 2 and score.is_flawless == (crossing.forks == 1)
}

test "wild deserts can be crossed at a person's speed" {
  expect play_slowly(:wild(each(1, 2, 3, 77, 1234, 999_999))).ending?.fate == :arrived
}

test "the crossings bring in one trouble at a time" {
  [first, second, third, ..] =
    Crossing.all.map(crossing => crossing.desert()) else panic("too few crossings")
  expect first.rubble.is_empty() and first.devils.is_empty()
  expect not second.rubble.is_empty() and second.devils.is_empty()
  expect third.devils.size == 3
}

expect Level.crossing(:first_light).next() == Level.crossing(:broken_road)
expect Level.crossing(:moon_run).next() is none and Level.wild(5).next() is none

// Each camp's branch, and whether that has the fork's water.
fn camps_of(level: Level) -> List<(Lane, Bool)> {
  dominoes = copy level.desert().course.dominoes
  var camps = List<(Lane, Bool)>()
  for index, domino in dominoes {
    if domino.has_camp {
      camps.push(
        (domino.lane, dominoes[index..].first_where(it => it.has_water)?.lane == domino.lane)
      )
    }
  }

  camps
}

test camps_of {
  :crossing(:first_light) => [(:near, false)]
  :crossing(:broken_road) => [(:far, false), (:near, true)]
  :wild(1)                => [(:far, false), (:far, true), (:near, false)]
  :wild(2)                => [(:near, true), (:far, false), (:far, true)]
}

test "camps alternate, and begin by the water only for an even wild seed" (level: Level) {
  turns = [false, true, false, true, false, true]
  first = if level is :wild(seed) and seed % 2 == 0 { 1 } else { 0 }
  expect camps_of(level).map(camp => camp.1) == turns[first..first + level.recipe().forks]
}

// Everything that a seed decides about some deserts, but for the camps, boiled down to a few
// digits.
fn fingerprint(levels: [Level]) -> Text {
  var text = ""
  for level in levels {
    Desert { course, rocks, rubble, devils } = level.desert()
    for Domino { x, y, height, width, lane, behind, has_water, .. } in course.dominoes {
      text.add("{x} {y} {height} {width} {lane.name} {has_water} ")
      for before in behind { text.add("{before} ") }
    }

    for rock in rocks { text.add("rock {rock.x} {rock.y} {rock.radius} ") }
    for heap in rubble { text.add("rubble {heap.x} {heap.y} {heap.radius} ") }
    for devil in devils { text.add("devil {devil.x} {devil.y} {devil.head_start} ") }
    text.add("par {Goals(course).par_seconds} at {level.hour().name} ")
  }

  codec.hex(sha256(text)[..6])
}

// Records and shared links depend on these. If one fails, undo the change to the desert and leave
// the fingerprint alone. A new kind of desert needs an address and a record of its own.
test "each crossing is the desert that it has always been" {
  expect Crossing.all.map(crossing => fingerprint([Level.crossing(crossing)])) == [
    "e565b5d1cc25",
    "1e4419669960",
    "1ccfd179ef35",
    "ec62188a4efc",
    "2c114ffb417a",
    "d49258288a78",
  ]
}

test "a seed gives the wild desert that it always has" {
  expect fingerprint([Level.wild(4021)]) == "d6321f15b3e8"
  expect fingerprint([Level.wild(999_999)]) == "fee502b1699e"
  expect fingerprint(List.filled_by(500, at => Level.wild(1 + at * 1999))) == "d2e491a7cb42"
}

test "records are found under the names that they were saved with" {
  expect Crossing.all.map(crossing => Level.crossing(crossing).key())
    == ["first_light", "broken_road", "devils_noon", "long_strides", "ember_mile", "moon_run"]
  expect Level.wild(999_999).key() == "wild_999999"
}

// A change to how dominoes fall or the runner moves shows up here. It may well be wanted, but then
// saved times were set under other rules.
test "the same play takes the same time as it always has" {
  expect Crossing.all.map(crossing => play_slowly(:crossing(crossing)).race_ticks)
    == [2239, 4533, 6401, 6504, 8239, 10_177]
}
