// Where the runner can stand, and where they can get to from there.
//
// A place on a domino is a distance `along` it. That's 0 at the heel, which is the top back edge,
// and grows across the top toward the toe. Below 0, it's a place on the back of the domino.
import ./angle { degree, times_cosine, times_sine }
import ./contact { is_crossable }
import ./domino { Lane, thickness }
import ./wave { Wave }

// How far ahead or behind a leap to the other branch can land.
const leap_range = 7000

// A domino that has sunk further than this would be gone before the runner came down on it.
const deepest_landing = 650

pub data Point { x: Int, y: Int, z: Int }

pub fn point_on(wave: Wave, index: Int, along: Int) -> Point {
  // However a domino leans, its top is no lower than it would be if it lay flat.
  claim if 0 <= along <= thickness {
    result.z >= thickness - along - wave.pieces[index].pose.sunk - 1
  } by {
    if 0 <= along <= thickness {
      angle.lowest_when_flat(
        wave.pieces[index].pose.tilt,
        wave.course.dominoes[index].height,
        thickness - along,
      )
    }
  }

  body = wave.body(index)
  (tilt, height) = (body.pose.tilt, body.domino.height)
  back = thickness - max(along, 0)
  up = height + min(along, 0)
  Point {
    x: body.domino.x + times_sine(up, tilt) - times_cosine(back, tilt),
    y: body.domino.y + body.pose.veer,
    z: times_cosine(up, tilt) + times_sine(back, tilt) - body.pose.sunk,
  }
}

// The furthest that the runner can go along a domino. As it falls, its top gets too steep to use.
pub fn toe(wave: Wave, index: Int) -> Int {
  (thickness * (65 * degree - wave.pieces[index].pose.tilt) / (25 * degree)).clamp(0, thickness)
}

// Where a step onto a domino comes down. The further it leans, the more of its back is left to
// climb.
pub fn landing(wave: Wave, index: Int) -> Int {
  tilt = wave.pieces[index].pose.tilt
  -times_sine(times_sine(3200, tilt), tilt)
}

// The neighbor that can be stepped onto now. If a fork offers both, it's the favored one.
pub fn step_target(wave: Wave, index: Int, favored: Lane) -> Int? {
  claim if result is some(next) {
    wave.course.dominoes[next].behind.has(index) and is_crossable(wave.body(index), wave.body(next))
  }

  var found: Int? = none
  for next in wave.course.ahead_of(index) {
    if wave.pieces[next].is_buried() or not is_crossable(wave.body(index), wave.body(next)) {
      continue
    }

    if found is none or wave.course.dominoes[next].lane == favored { found = next }
  }

  found
}

// Whether someone who's at `x` on domino `from` may leap to `to`. The limits are spelled out, so
// that a change to the code's constants has to be made here as well.
pub spec fn can_leap(wave: Wave, from: Int, x: Int, to: Int) -> Bool {
  dominoes = wave.course.dominoes
  lanes = (dominoes[from].lane, dominoes[to].lane)
  (lanes is (:far, :near) | (:near, :far))
    and (every between in min(from, to)..max(from, to) { dominoes[between].lane is :far | :near })
    and leap_length(wave, x, to) <= 7000
    and wave.pieces[to].pose.sunk <= 650
}

spec fn leap_length(wave: Wave, x: Int, to: Int) -> Int { (point_on(wave, to, 0).x - x).abs() }

// The nearest domino on the other branch, for someone who's at `x` on domino `index`.
pub fn leap_target(wave: Wave, index: Int, x: Int) -> Int? {
  claim if result is some(found) {
    0 <= found < wave.pieces.size and can_leap(wave, index, x, found)
  }

  // No leap is refused while there's somewhere to land, and none is longer than it needs to be.
  claim every other in 0..wave.pieces.size {
    if can_leap(wave, index, x, other) {
      result is some(found) and leap_length(wave, x, found) <= leap_length(wave, x, other)
    }
  }

  lane = try wave.course.dominoes[index].lane.opposite()
  var found: Int? = none, nearest = leap_range
  for other, domino in wave.course.dominoes {
    invariant if found is some(best) {
      0 <= best < other and can_leap(wave, index, x, best) and nearest == leap_length(wave, x, best)
    } else {
      nearest == leap_range
    }

    // No landing place that has been passed over is nearer than the one that's kept.
    invariant every seen in 0..other {
      not can_leap(wave, index, x, seen)
        or (found is not none and nearest <= leap_length(wave, x, seen))
    }

    if domino.lane != lane or wave.pieces[other].pose.sunk > deepest_landing { continue }
    distance = (point_on(wave, other, 0).x - x).abs()
    if distance <= nearest and wave.course.share_a_fork(index, other) {
      (found, nearest) = (other, distance)
    }
  }

  found
}
