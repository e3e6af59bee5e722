// Where the runner can stand, and where they can get to from there.
//
// A place on a domino is a distance `along` it. That's 0 at the heel, which is the top back edge,
// and grows across the top toward the toe. Below 0, it's a place on the back of the domino.
import ./angle { degree, times_cosine, times_sine }
import ./contact { is_crossable }
import ./domino { Lane, thickness }
import ./wave { Wave }

// How far ahead or behind a leap to the other branch can land.
const leap_range = 7000

// A domino that has sunk further than this would be gone before the runner came down on it.
const deepest_landing = 900

pub data Point { x: Int, y: Int, z: Int }

pub fn point_on(wave: Wave, index: Int, along: Int) -> Point {
  body = wave.body(index)
  (tilt, height) = (body.pose.tilt, body.domino.height)
  back = thickness - max(along, 0)
  up = height + min(along, 0)
  Point {
    x: body.domino.x + times_sine(up, tilt) - times_cosine(back, tilt),
    y: body.domino.y + body.pose.veer * up / height,
    z: times_cosine(up, tilt) + times_sine(back, tilt) - wave.pieces[index].sunk,
  }
}

// The furthest that the runner can go along a domino. As it falls, its top gets too steep to use.
pub fn toe(wave: Wave, index: Int) -> Int {
  (thickness * (65 * degree - wave.pieces[index].pose.tilt) / (25 * degree)).clamp(0, thickness)
}

// Where a step onto a domino comes down. The further it leans, the more of its back is left to
// climb.
pub fn landing(wave: Wave, index: Int) -> Int {
  tilt = wave.pieces[index].pose.tilt
  -times_sine(times_sine(3200, tilt), tilt)
}

// The neighbor that can be stepped onto now. If a fork offers both, it's the favored one.
pub fn step_target(wave: Wave, index: Int, favored: Lane) -> Int? {
  claim if result is some(next) {
    wave.course.dominoes[next].behind.has(index) and is_crossable(wave.body(index), wave.body(next))
  }

  var found: Int? = none
  for next in wave.course.ahead_of(index) {
    if wave.pieces[next].is_buried() or not is_crossable(wave.body(index), wave.body(next)) {
      continue
    }

    if found is none or wave.course.dominoes[next].lane == favored { found = next }
  }

  found
}

// The nearest domino on the other branch, for someone who's at `x` on domino `index`.
pub fn leap_target(wave: Wave, index: Int, x: Int) -> Int? {
  claim if result is some(other) {
    wave.course.dominoes[index].lane.opposite() == wave.course.dominoes[other].lane
  }

  lane = try wave.course.dominoes[index].lane.opposite()
  var found: Int? = none, nearest = leap_range
  for other, domino in wave.course.dominoes {
    if domino.lane != lane or wave.pieces[other].sunk > deepest_landing { continue }
    distance = (point_on(wave, other, 0).x - x).abs()
    if distance <= nearest { (found, nearest) = (other, distance) }
  }

  found
}
