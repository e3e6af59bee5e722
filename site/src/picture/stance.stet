// How the runner holds their body. Angles are in radians from straight down, and positive forward.
import ../rules/runner { Runner, wobble_limit }

pub data Limb { upper: F64, lower: F64 }

pub data Stance { lean: F64, legs: [Limb; 2], arms: [Limb; 2], wind: F64 = 1.0 }

pub fn of(runner: Runner, seconds: F64) -> Stance {
  if runner.flight is not none { return jumping() }
  if runner.is_leaning_out {
    return leaning_out(seconds, F64(runner.wobble) / F64(wobble_limit))
  }

  match runner.pace {
    :forward => running(seconds)
    :still => standing(seconds)
    :back => hanging_back()
  }
}

fn limb(upper: F64, lower: F64) -> Limb { Limb { upper, lower } }

fn standing(seconds: F64) -> Stance {
  breath = 0.05 * (seconds * 3.0).sin()
  Stance {
    lean: 0.1 + breath,
    legs: [limb(-0.1, -0.45), limb(0.55, 0.0)],
    arms: [limb(-0.7 - breath, -0.3), limb(0.6 + breath, 1.2)],
    wind: 0.4,
  }
}

fn running(seconds: F64) -> Stance {
  swing = (seconds * 22.0).sin()
  Stance {
    lean: 0.4,
    legs: [limb(0.2 - swing * 0.8, -0.6 - swing * 0.8), limb(0.2 + swing * 0.8, swing * 0.8 - 0.6)],
    arms: [limb(swing, swing + 1.4), limb(-swing, 1.4 - swing)],
  }
}

pub fn jumping() -> Stance {
  Stance {
    lean: 0.3,
    legs: [limb(-0.6, -1.3), limb(1.3, 0.1)],
    arms: [limb(1.3, 2.2), limb(-1.2, -0.5)],
  }
}

// The arms begin to windmill as the wobble grows.
fn leaning_out(seconds: F64, wobble: F64) -> Stance {
  flail = max(wobble - 0.4, 0.0) * 3.0 * (seconds * 20.0).sin()
  Stance {
    lean: 0.65 + 0.4 * wobble,
    legs: [limb(-0.8 - 0.6 * wobble, -1.1 - 0.7 * wobble), limb(0.3, -0.5)],
    arms: [limb(-1.7 + flail, -1.9 + flail), limb(1.5 - flail, 1.7 - flail)],
  }
}

fn hanging_back() -> Stance {
  Stance {
    lean: -0.6,
    legs: [limb(0.9, 0.0), limb(0.95, 0.7)],
    arms: [limb(1.2, 1.6), limb(0.9, 1.5)],
    wind: 0.3,
  }
}

// This does for joy and for alarm.
pub fn waving(seconds: F64) -> Stance {
  wave = 0.3 * (seconds * 10.0).sin()
  Stance {
    lean: 0.0,
    legs: [limb(-0.25, -0.25), limb(0.25, 0.25)],
    arms: [limb(-2.3, -2.8 + wave), limb(2.3, 2.8 + wave)],
    wind: 0.6,
  }
}
