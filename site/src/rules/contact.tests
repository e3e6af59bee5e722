const first = Domino { x: 0, y: 0, height: 8000, width: 3400 }
const second = Domino { x: 5300, y: 0, height: 8000, width: 3400 }

fn lying(domino: Domino, degrees: Int, veer: Veer = 0) -> Body {
  Body { domino, pose: Pose { tilt: degrees * degree, veer } }
}

test "a gap of half the height closes at 30 degrees" {
  expect not touches(lying(first, 29), lying(second, 0))
  expect touches(lying(first, 30), lying(second, 0))
}

test "the gap can be crossed a stride before it closes" {
  expect not is_crossable(lying(first, 21), lying(second, 0))
  expect is_crossable(lying(first, 22), lying(second, 0))
}

test "the gap opens again when the second domino falls away" {
  expect not touches(lying(first, 30), lying(second, 5))
  expect touches(lying(first, 50), lying(second, 20))
}

test "a domino that's steered aside misses" {
  aside = Domino { ..second, y: -2400 }
  expect touches(lying(first, 30, veer: 999), lying(aside, 0))
  expect not touches(lying(first, 30, veer: 1000), lying(aside, 0))
}
