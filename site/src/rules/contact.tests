import ./course { Spacing }
import ./domino { Height }
import ./outline { Outline, air_between }

const first = Domino { x: 0, y: 0, height: 8000, width: 3400 }
const second = Domino { x: 5300, y: 0, height: 8000, width: 3400 }

fn lying(domino: Domino, degrees: Int, veer: Veer = 0) -> Body {
  Body { domino, pose: Pose { tilt: degrees * degree, veer } }
}

test "a gap of half the height closes at 30 degrees" {
  expect not touches(lying(first, 29), lying(second, 0))
  expect touches(lying(first, 30), lying(second, 0))
}

test "the gap can be crossed a stride before it closes" {
  expect not is_crossable(lying(first, 21), lying(second, 0))
  expect is_crossable(lying(first, 22), lying(second, 0))
}

test "the gap opens again when the second domino falls away" {
  expect not touches(lying(first, 30), lying(second, 5))
  expect touches(lying(first, 50), lying(second, 20))
}

test "a domino that's steered aside misses" {
  aside = Domino { ..second, y: -2400 }
  expect touches(lying(first, 30, veer: 999), lying(aside, 0))
  expect not touches(lying(first, 30, veer: 1000), lying(aside, 0))
}

// These are the heights and the gap of dominoes 22 and 24 in wild desert 1496.
test "an edge that passes over a shorter domino doesn't touch it until its front comes down" {
  tall = Domino { ..first, height: 7421 }
  short = Domino { ..second, x: 3947, height: 6724 }

  // The edge is level with the back at 20.9 degrees, and the front meets the heel at 21.5.
  expect not touches(Body { domino: tall, pose: Pose { tilt: 214_000 } }, lying(short, 0))
  expect touches(Body { domino: tall, pose: Pose { tilt: 216_000 } }, lying(short, 0))
}

// Two sines may each be out by 0.002 of a length, which comes to about this many millimeters.
const sine_error = 30.0

test "contact with a standing domino matches real geometry, at every tilt" (
  heights: (Height, Height),
  spacing: Spacing,
) {
  behind = Domino { ..first, height: heights.0 }
  ahead = Domino { ..second, x: thickness + heights.0 * spacing / 100, height: heights.1 }
  for tilt in 0..=90 * degree by degree / 10 {
    (from, to) = (Body { domino: behind, pose: Pose { tilt } }, lying(ahead, 0))
    air = air_between(Outline(behind, tilt, 0), Outline(ahead, 0, 0))
    expect if touches(from, to) { air <= sine_error } else { air >= -sine_error }
  }
}
