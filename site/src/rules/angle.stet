// Angles and their sines as whole numbers, so that claims about contact are exact.

pub const degree = 10_000
pub const right_angle = 90 * degree

// How far a domino has turned from upright.
pub type Tilt = Int where 0 <= it <= right_angle

// This is the sine of a right angle.
const unit = 10_000

// Bhaskara's approximation, which is exact at 0, 30 and 90 degrees and within 0.002 between them.
fn sine(angle: Tilt) -> Int {
  hundredths = angle / 100
  product = hundredths * (18_000 - hundredths)
  4 * unit * product / (405_000_000 - product)
}

// A length times the sine of an angle.
pub fn times_sine(length: Int, angle: Int) -> Int {
  require -right_angle <= angle <= right_angle

  if angle < 0 { -(length * sine(-angle) / unit) } else { length * sine(angle) / unit }
}

pub fn times_cosine(length: Int, angle: Tilt) -> Int { times_sine(length, right_angle - angle) }

pub proof fn sine_past_45_degrees(angle: Tilt) {
  require angle >= 45 * degree
  claim 0 <= sine(right_angle - angle) <= sine(angle) and 7000 <= sine(angle) <= unit
}

pub proof fn sine_leads_cosine(angle: Tilt, far: Int, near: Size, length: Size) {
  require angle >= 45 * degree and far - near <= length
  claim times_cosine(far, angle) - times_cosine(near, angle) <= times_sine(length, angle) + 1

  sine_past_45_degrees(angle)
}

// A point that's well up a domino is lowest when that lies flat.
pub proof fn lowest_when_flat(angle: Tilt, up: Int, back: Int) {
  require 6000 <= up <= 9600 and 0 <= back <= 1300
  claim times_cosine(up, angle) + times_sine(back, angle) >= back - 1

  prove 4 * sine(right_angle - angle) + sine(angle) >= unit - 1
}

// The small angle through which a rod of this length turns as its end moves by `distance`.
pub fn sweep(distance: Int, length: Int) -> Int { distance * 572_958 / length }

test "the sine is close to the real one" (angle: Tilt) {
  exact = 10_000.0 * (F64(angle) / F64(degree)).to_radians().sin()
  expect (F64(times_sine(10_000, angle)) - exact).abs() < 20.0
  expect times_sine(10_000, -angle) == -times_sine(10_000, angle)
}

expect times_sine(8000, 30 * degree) == 4000 and times_cosine(8000, 60 * degree) == 4000
