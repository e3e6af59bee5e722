// The picture works in meters, and sees the row in perspective from behind and to one side.
import ../rules/footing { Point }

pub data Vector { x: F64 = 0.0, y: F64 = 0.0, z: F64 = 0.0 }
pub Vector is vector

pub fn meters(millimeters: Int) -> F64 { F64(millimeters) / 1000.0 }

pub fn place(point: Point) -> Vector {
  Vector { x: meters(point.x), y: meters(point.y), z: meters(point.z) }
}

pub fn Vector.raised(self, height: F64) -> Vector { Vector { ..self, z: @z + height } }

pub fn Vector.on_ground(self) -> Vector { Vector { ..self, z: 0.0 } }

pub const running_lead = 2.0

// The camera comes to rest on a point that's `lead` meters ahead of the runner's feet.
pub fn settled(feet: Point, lead: F64) -> Vector {
  Vector { x: meters(feet.x) + lead, y: meters(feet.y) * 0.6 }
}

// A tick's move of the camera toward that point.
pub fn followed(focus: Vector, feet: Point, lead: F64) -> Vector {
  focus + (settled(feet, lead) - focus) * 0.02
}

// A place on the screen, with how many pixels a meter covers there.
pub data Pixel { x: F64, y: F64, scale: F64 = 1.0 }

const distance = 35.0
const eye_height = 20.0
const nearest_depth = 4.0

// The camera looks level, so that standing dominoes are upright on the screen.
pub type Camera {
  pub readonly width: F64,
  pub readonly height: F64,
  pub readonly horizon: F64,
  pub readonly focus: Vector,
  center: F64,
  focal_length: F64,
  eye: Vector,
  forward: Vector,
}

// A narrow screen looks more nearly along the row, so that it shows as much of what's coming.
pub fn Camera.new(focus: Vector, width: F64, height: F64, has_menu: Bool = false) -> Camera {
  narrowness = (1.5 - width / height).clamp(0.0, 1.0)
  yaw = (29.0 + 23.0 * narrowness).to_radians()
  forward = Vector { x: yaw.sin(), y: yaw.cos() }

  // The runner makes way for the menu, which is at the top of an upright screen and otherwise on
  // the left.
  (right, down) = if not has_menu {
    (0.0, 0.0)
  } else if width > height {
    (0.2, 0.0)
  } else {
    (0.0, 0.22)
  }

  // A narrow screen doesn't follow the runner out to the near branch, which would put the ring on
  // the far one off its edge.
  aim = Vector { x: focus.x, y: max(focus.y, focus.y * (1.0 - narrowness)) }

  Camera {
    width,
    height,
    horizon: height * (0.23 + 0.07 * narrowness + down),
    focus,
    center: width * (0.4 - 0.04 * narrowness + right),
    focal_length: min(height * 0.95, width * 1.45),
    eye: (aim - forward * distance).raised(eye_height),
    forward,
  }
}

pub fn Camera.depth(self, point: Vector) -> F64 {
  (point.x - @eye.x) * @forward.x + (point.y - @eye.y) * @forward.y
}

pub fn Camera.project(self, point: Vector) -> Pixel {
  across = (point.x - @eye.x) * @forward.y - (point.y - @eye.y) * @forward.x
  scale = @focal_length / max(@depth(point), nearest_depth)
  Pixel { x: @center + across * scale, y: @horizon + (@eye.z - point.z) * scale, scale }
}

// Whether something within `radius` of a point could be on the screen.
pub fn Camera.sees(self, point: Vector, radius: F64) -> Bool {
  pixel = @project(point)
  margin = radius * pixel.scale
  @depth(point) > nearest_depth
    and -margin < pixel.x < @width + margin
    and pixel.y < @height + margin
}

test "the focus is at the same place on the screen wherever it is, and the row runs up to the right" {
  focus = Vector { x: each(0.0, 250.0), y: -4.0 }
  camera = Camera(focus, 1500.0, 1000.0)
  foot = camera.project(focus)
  expect foot.x.is_near(600.0, 0.01) and foot.y.is_near(772.86, 0.01)
  ahead = camera.project(focus + Vector { x: 20.0 })
  expect ahead.x > foot.x and camera.horizon < ahead.y < foot.y and ahead.scale < foot.scale
  expect not camera.sees(focus - Vector { x: 60.0 }, 10.0)
}
