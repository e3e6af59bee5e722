import ./course { Spacing }
import ./domino { Height }
import ./outline { Outline, air_between }

const first = Domino { x: 0, y: 0, height: 8000, width: 3400 }
const second = Domino { x: 5300, y: 0, height: 8000, width: 3400 }

fn lying(domino: Domino, degrees: Int, veer: Veer = 0) -> Body {
  Body { domino, pose: Pose { tilt: degrees * degree, veer } }
}

test "a gap of half the height closes at 30 degrees" {
  expect not touches(lying(first, 29), lying(second, 0))
  expect touches(lying(first, 30), lying(second, 0))
}

test "the gap can be crossed a stride before it closes" {
  expect not is_crossable(lying(first, 21), lying(second, 0))
  expect is_crossable(lying(first, 22), lying(second, 0))
}

test "the gap opens again when the second domino falls away" {
  expect not touches(lying(first, 30), lying(second, 5))
  expect touches(lying(first, 50), lying(second, 20))
}

test "a domino that's steered aside misses" {
  aside = Domino { ..second, y: -2400 }
  expect touches(lying(first, 30, veer: 999), lying(aside, 0))
  expect not touches(lying(first, 30, veer: 1000), lying(aside, 0))
}

// These are the heights and the gap of dominoes 22 and 24 in wild desert 1496.
test "an edge that passes over a shorter domino doesn't touch it until its front comes down" {
  tall = Domino { ..first, height: 7421 }
  short = Domino { ..second, x: 3947, height: 6724 }

  // The edge is level with the back at 20.9 degrees, and the front meets the heel at 21.5.
  expect not touches(Body { domino: tall, pose: Pose { tilt: 214_000 } }, lying(short, 0))
  expect touches(Body { domino: tall, pose: Pose { tilt: 216_000 } }, lying(short, 0))
}

// Two sines may each be out by 0.002 of a length, which comes to about this many millimeters.
const sine_error = 30.0

test "contact with a standing domino matches real geometry, at every tilt" (
  heights: (Height, Height),
  spacing: Spacing,
) {
  behind = Domino { ..first, height: heights.0 }
  ahead = Domino { ..second, x: thickness + heights.0 * spacing / 100, height: heights.1 }
  for tilt in 0..=90 * degree by degree / 10 {
    (from, to) = (Body { domino: behind, pose: Pose { tilt } }, lying(ahead, 0))
    air = air_between(Outline(behind, tilt, 0), Outline(ahead, 0, 0))
    expect if touches(from, to) { air <= sine_error } else { air >= -sine_error }
  }
}

test "a domino that has sunk away is neither touched nor in reach" {
  flat = lying(first, 90)
  sunken = [1300, 1301, 2400, 2401].map(sunk => Pose { tilt: 90 * degree, sunk })
  expect sunken.map(pose => touches(flat, Body { domino: second, pose }))
    == [true, false, false, false]
  expect sunken.map(pose => is_crossable(flat, Body { domino: second, pose }))
    == [true, true, true, false]
}

test "contact and reach match real geometry, however the two dominoes lie" (
  heights: (Height, Height),
  spacing: Spacing,
  next_degrees: u8,
  depths: (Depth, Depth),
) {
  behind = Domino { ..first, height: heights.0 }
  ahead = Domino { ..second, x: thickness + heights.0 * spacing / 100, height: heights.1 }
  to = Body { domino: ahead, pose: lain(Int(next_degrees % 91) * degree, depths.1) }
  for tilt in 0..=90 * degree by degree / 10 {
    from = Body { domino: behind, pose: lain(tilt, depths.0) }

    // One that has gone down through its neighbor counts as level with it. erratic.tests makes no
    // such allowance, and shows that it doesn't matter in play.
    depth = min(from.pose.sunk, to.pose.sunk)
    air = air_between(Outline(behind, tilt, depth), Outline(ahead, to.pose.tilt, to.pose.sunk))

    // Nothing is pushed from a distance, or stepped onto from more than a stride away.
    if touches(from, to) { expect air <= sine_error }
    if is_crossable(from, to) { expect air <= 1100.0 + sine_error }

    // Nor is a contact or a step missed, unless the next one leans further.
    if tilt < to.pose.tilt { continue }
    if not touches(from, to) { expect air >= -sine_error }
    if not is_crossable(from, to) { expect air >= 1100.0 - sine_error }
  }
}

// A domino sinks only once it leans 64 degrees.
fn lain(tilt: Tilt, depth: Depth) -> Pose {
  Pose { tilt, sunk: if tilt >= 64 * degree { depth } else { 0 } }
}

test "a step down to a shorter domino is measured from corner to corner" {
  tall = Domino { ..first, height: 9600 }
  short = Domino { ..second, x: 7000, height: 7680 }

  // At 29 degrees the edge is 1046 short of the back, but 716 above it, so 1268 from the heel.
  expect not is_crossable(lying(tall, 29), lying(short, 0))
  expect is_crossable(lying(tall, 31), lying(short, 0))
}

test "a domino reaches one that's just nearer than its own height, and no further" {
  expect touches(lying(first, 90), lying(Domino { ..second, x: 9299 }, 0))
  expect not is_crossable(lying(first, 90), lying(Domino { ..second, x: 9300 }, 0))
}
