// The oasis, which lies just past the last domino.
import browser
import math { tau }
import ../rules/course { Course }
import ./brush { Brush, noise }
import ./camera { Pixel, Vector, meters }
import ./light { rgb }

// This is where the runner ends up, on the grass at the water's edge.
pub fn shore(course: Course) -> Vector {
  last = course.dominoes[course.last()]
  Vector { x: meters(last.x + last.height) + 4.0, y: meters(last.y) - 2.0 }
}

pub fn draw(brush: Brush, course: Course) {
  middle = shore(course) + Vector { x: 13.0, y: 6.0 }
  if not brush.camera.sees(middle, 30.0) { return }

  draw_patch(brush, middle, 19.0, 0xb9b45e)
  draw_patch(brush, middle, 16.5, 0x74a856)
  draw_patch(brush, middle, 11.4, 0xf3dca6)
  draw_patch(brush, middle, 10.5, 0x56d6d0)
  draw_patch(brush, middle + Vector { x: 0.6, y: 0.6 }, 8.0, 0x2bb3c9)
  draw_glints(brush, middle)
  for index, degrees in [62.0, 35.0, 88.0, 8.0, 118.0, -24.0] {
    angle = degrees.to_radians()
    draw_palm(brush, middle + Vector { x: angle.cos(), y: angle.sin() } * 14.0, index)
  }
}

fn draw_patch(brush: Brush, middle: Vector, radius: F64, color: Int) {
  edge = List.filled_by(48, step => {
    angle = tau * F64(step) / 48.0
    wobble = 1.0 + 0.07 * (3.0 * angle + 1.0).sin() + 0.04 * (5.0 * angle + radius * 0.2).sin()
    middle + Vector { x: angle.cos(), y: angle.sin() } * (radius * wobble)
  })

  brush.fill(brush.projected(edge), brush.paint(rgb(color), middle))
}

fn draw_glints(brush: Brush, middle: Vector) {
  for glint in 0..14 {
    at = brush.camera.project(
      middle + Vector { x: noise(glint, 1) - 0.5, y: noise(glint, 2) - 0.5 } * 13.0
    )
    shine = (brush.seconds * 1.7 + F64(glint) * 2.0).sin().abs()
    half = at.scale * 0.8 * shine
    line: List<Pixel> = [Pixel { ..at, x: at.x - half }, Pixel { ..at, x: at.x + half }]
    brush.stroke([line], at.scale * 0.12, rgb(0xffffff).css(alpha: 0.6 * shine))
  }
}

fn draw_palm(brush: Brush, foot: Vector, index: Int) {
  height = 8.5 + 7.0 * noise(index, 4)
  lean = Vector { x: 6.0 * noise(index, 5) - 3.4 + 0.2 * (brush.seconds + F64(index)).sin() }
  trunk = List.filled_by(
    7,
    step => (foot + lean * (F64(step) / 6.0).powi(2)).raised(height * F64(step) / 6.0),
  )
  scale = brush.camera.project(foot).scale
  brush.stroke(
    [brush.projected(trunk)],
    0.65 * scale,
    brush.paint(rgb(0x8d5b3a), foot, sunlight: 0.8),
  )

  crown = brush.camera.project(trunk[6])
  for frond in 0..10 {
    angle = (F64(frond) - 4.5) * 0.47 + 0.06 * (brush.seconds * 1.6 + F64(frond + index)).sin()
    draw_frond(
      brush,
      crown,
      angle,
      brush.paint(rgb(if frond % 2 == 0 { 0x2f8f55 } else { 0x4cad5c }), foot),
    )
  }
}

// A frond sets out at `angle` from straight up, and droops toward its tip.
fn draw_frond(brush: Brush, crown: Pixel, angle: F64, style: Str) {
  length = 4.8 * crown.scale
  (x, y) = (angle.sin() * length, -angle.cos() * length * 0.75)
  brush.pen.begin_path()
  brush.pen.move_to(crown.x, crown.y)
  brush.pen.quadratic_curve_to(
    crown.x + x * 0.7,
    crown.y + y - length * 0.25,
    crown.x + x * 1.1,
    crown.y + y + length * 0.3,
  )
  brush.pen.quadratic_curve_to(crown.x + x * 0.55, crown.y + y * 0.7, crown.x, crown.y)
  brush.pen.fill_style = style
  brush.pen.fill()
}
