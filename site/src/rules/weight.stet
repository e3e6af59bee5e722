// What gravity and the runner's weight do to the speed of a fall.
import ./angle { Tilt, times_sine }
import ./domino { Height }

pub const ticks_per_second = 120

// Where the runner's weight is, from hanging off the back of a domino to leaning out in front.
pub type Weight = Int where -60 <= it <= 60

// How far a domino turns in a tick. The drag of the sand keeps it below this limit.
pub type Spin = Int where 0 <= it <= 20_000

// A fall can be slowed to a creep, but never stopped or reversed.
pub const creep = 200

// The spin one tick later. Weight in front adds to gravity, and weight behind is a brake.
pub fn next_spin(spin: Spin, tilt: Tilt, height: Height, weight: Weight) -> Spin {
  claim result >= creep

  gravity = (times_sine(44, tilt) + 6) * 7500 / height
  drag = spin / 100
  push = if weight >= 0 { weight } else { -(spin * -weight).ceil_div(1000) }
  max(spin + gravity - drag + push, creep)
}

pub proof fn further_forward_is_never_slower(
  spin: Spin,
  tilt: Tilt,
  height: Height,
  back: Weight,
  front: Weight,
) {
  require back <= front
  claim next_spin(spin, tilt, height, back) <= next_spin(spin, tilt, height, front)
}

pub proof fn weight_always_tells(spin: Spin, tilt: Tilt, height: Height, weight: Weight) {
  require spin >= creep

  spec unridden = next_spin(spin, tilt, height, 0)
  claim if weight > 0 { next_spin(spin, tilt, height, weight) > unridden }
  claim if weight < 0 { next_spin(spin, tilt, height, weight) < unridden }
}

expect next_spin(1000, 0, 7500, 0) == 996
expect next_spin(1000, 0, 7500, 60) == 1056
expect next_spin(1000, 0, 7500, -60) == 936
