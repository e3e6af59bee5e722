// What everything in the picture is drawn with: the canvas, the camera, the light and the time.
import browser
import math { tau }
import ./camera { Camera, Pixel, Vector }
import ./light { Color, Hour, rgb }

pub data Brush { pen: CanvasRenderingContext2D, camera: Camera, hour: Hour, seconds: F64 }

// The style for something at `point`, which fades into the haze with distance.
pub fn Brush.paint(self, color: Color, point: Vector, sunlight: F64 = 1.0) -> Text {
  @hazy(@hour.lit(color, sunlight), point).css()
}

pub fn Brush.hazy(self, color: Color, point: Vector) -> Color {
  beyond = max(@camera.depth(point) - 40.0, 0.0)
  color.mixed(rgb(@hour.haze), beyond / (beyond + 170.0))
}

// Where a point's shadow falls.
pub fn Brush.shadow_of(self, point: Vector) -> Vector {
  point.on_ground() + Vector { x: -0.62, y: -0.78 } * (point.z * @hour.shadow_length)
}

// Adds a closed shape to the current path.
pub fn Brush.trace(self, corners: [Pixel]) {
  for index, corner in corners {
    if index == 0 { @pen.move_to(corner.x, corner.y) } else { @pen.line_to(corner.x, corner.y) }
  }

  // This is much faster than close_path, when a path has many shapes.
  if corners.first() is some(first) { @pen.line_to(first.x, first.y) }
}

pub fn Brush.fill(self, corners: [Pixel], style: Str) {
  @pen.begin_path()
  @trace(corners)
  @pen.fill_style = style
  @pen.fill()
}

pub fn Brush.stroke(self, lines: [List<Pixel>], width: F64, style: Str) {
  @pen.begin_path()
  for line in lines {
    for index, point in line {
      if index == 0 { @pen.move_to(point.x, point.y) } else { @pen.line_to(point.x, point.y) }
    }
  }

  @pen.line_width = width
  @pen.stroke_style = style
  @pen.stroke()
}

pub fn Brush.projected(self, points: [Vector]) -> List<Pixel> {
  points.map(point => @camera.project(point))
}

pub fn Brush.disc(self, x: F64, y: F64, radius: F64, style: Str) {
  @pen.begin_path()
  @pen.arc(x, y, radius, 0, tau)
  @pen.fill_style = style
  @pen.fill()
}

// A number from 0 to 1 that looks random, but is always the same for the same arguments.
pub fn noise(first: Int, second: Int) -> F64 {
  ((F64(first) * 127.1 + F64(second) * 311.7).sin() * 43_758.5453).floor_mod(1.0)
}
