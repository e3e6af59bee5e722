// The colors of the desert at each time of day.

pub data Color { red: F64, green: F64, blue: F64 }
pub Color is vector

pub fn rgb(hex: Int) -> Color {
  Color { red: F64(hex >> 16), green: F64((hex >> 8) & 255), blue: F64(hex & 255) }
}

pub fn Color.mixed(self, other: Color, share: F64) -> Color {
  self + (other - self) * share.clamp(0.0, 1.0)
}

pub fn Color.css(self, alpha: F64 = 1.0) -> Text {
  "rgb({channel(@red)} {channel(@green)} {channel(@blue)} / {channel(alpha * 100.0)}%)"
}

fn channel(value: F64) -> Int { value.round().to_int_clamped(0, 255) }

// `sun_height` is a share of the sky's height, and `shadow_length` is for a thing one meter tall.
pub table Hour | zenith: Int | haze: Int | sand: Int | shade: Int | glow: Int | sun_height: F64
    | shadow_length: F64 {
  dawn      | 0x5c6fb1 | 0xffd3a8 | 0xe8a06c | 0x7a4a6b | 0xfff0dc | 0.30 | 1.15
  morning   | 0x3f93d2 | 0xfbe9c8 | 0xecb571 | 0x86566a | 0xfffaee | 0.44 | 0.80
  noon      | 0x2a86cf | 0xf4f0dc | 0xf0c67e | 0x8f6660 | 0xffffff | 0.52 | 0.45
  afternoon | 0x4a8fa8 | 0xffdc9a | 0xe39a4e | 0x7d4444 | 0xfff3d2 | 0.38 | 0.90
  sunset    | 0x4a2f74 | 0xff9f62 | 0xc9683f | 0x4c2450 | 0xffd9b4 | 0.16 | 1.40
  night     | 0x0a1033 | 0x42518f | 0x3d4479 | 0x12153a | 0xccd8ff | 0.44 | 0.75
}

// What a color looks like at this hour. `sunlight` is 1 on a face that's fully lit.
pub fn Hour.lit(self, color: Color, sunlight: F64) -> Color {
  glow = rgb(@glow) / 255.0
  tinted = Color {
    red: color.red * glow.red,
    green: color.green * glow.green,
    blue: color.blue * glow.blue,
  }

  tinted.mixed(rgb(@shade), 0.7 * (1.0 - sunlight))
}

expect rgb(0x102030).mixed(rgb(0x304050), 0.5).css(alpha: 0.25) == "rgb(32 48 64 / 25%)"
