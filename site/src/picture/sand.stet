// The ground, with its dunes, ripples and cacti. None of these has any effect on the game.
import browser
import ./brush { Brush, noise }
import ./camera { Pixel, Vector }
import ./light { rgb }

pub fn draw(brush: Brush) {
  (pen, camera) = (brush.pen, brush.camera)
  sand = rgb(brush.hour.sand)
  ground = pen.create_linear_gradient(0, camera.horizon, 0, camera.height)
  ground.add_color_stop(0, sand.mixed(rgb(brush.hour.haze), 0.75).css())
  ground.add_color_stop(0.25, sand.mixed(rgb(brush.hour.haze), 0.25).css())
  ground.add_color_stop(0.6, sand.css())
  ground.add_color_stop(1, sand.mixed(rgb(brush.hour.shade), 0.14).css())
  pen.fill_style = ground
  pen.fill_rect(0, camera.horizon, camera.width, camera.height)

  draw_ripples(brush)
  for band in reverse 0..6 {
    y = 62.0 * F64(1.52).powi(band)
    for foot in scatter(brush, y, y * 0.55) { draw_dune(brush, foot) }
  }

  for y in [44.0, 27.0] {
    for foot in scatter(brush, y, 37.0) { draw_cactus(brush, foot) }
  }
}

// The places in view along a ragged line beside the course, from the furthest to the nearest.
fn scatter(brush: Brush, y: F64, spacing: F64) -> List<Vector> {
  line = y.to_int_clamped()
  here = (brush.camera.focus.x / spacing).floor().to_int_clamped()
  var places = List<Vector>()
  for cell in reverse here - 4..here + 16 {
    foot = Vector {
      x: (F64(cell) + noise(cell, line)) * spacing,
      y: y + spacing * 0.3 * noise(cell, line + 1),
    }

    if brush.camera.sees(foot, spacing) { places.push(foot) }
  }

  places
}

// A thing fades in as it comes within `range` along the course, so that it doesn't pop up.
fn presence(brush: Brush, foot: Vector, range: F64) -> F64 {
  (4.0 * (1.0 - (foot.x - brush.camera.focus.x) / range)).clamp(0.0, 1.0)
}

fn draw_ripples(brush: Brush) {
  brush.pen.begin_path()
  for line in -7..10 {
    for start in scatter(brush, F64(line) * 5.0, 11.0) {
      for crest in 0..2 {
        from = start + Vector { x: F64(crest) * 0.9, y: F64(crest) * -0.8 }
        length = (3.6 - F64(crest)) * presence(brush, from, 160.0)
        [left, middle, right] = brush.projected([
          from,
          from + Vector { x: length * 0.6, y: length * 0.05 },
          from + Vector { x: length, y: length * -0.4 },
        ]) else continue
        brush.pen.move_to(left.x, left.y)
        brush.pen.quadratic_curve_to(middle.x, middle.y, right.x, right.y)
      }
    }
  }

  brush.pen.stroke_style = rgb(brush.hour.shade).css(alpha: 0.13)
  brush.pen.line_width = 1.5
  brush.pen.stroke()
}

// A dune is a lit hump, with a shaded side that curves down from its crest.
fn draw_dune(brush: Brush, foot: Vector) {
  pen = brush.pen
  Pixel { x, y, scale } = brush.camera.project(foot)
  reach = foot.y * 0.4 * scale
  rise = (3.0 + foot.y * 0.022) * scale * presence(brush, foot, foot.y * 7.0)
  sand = rgb(brush.hour.sand)

  pen.begin_path()
  pen.move_to(x - reach * 0.2, y + rise * 0.2)
  pen.line_to(x - reach * 0.2, y - rise * 0.6)
  pen.line_to(x, y - rise)
  pen.bezier_curve_to(
    x + reach * 0.3,
    y - rise * 0.9,
    x + reach * 0.6,
    y - rise * 0.1,
    x + reach * 1.2,
    y,
  )
  slope = pen.create_linear_gradient(0, y - rise, 0, y + 1.0)
  crest = brush.hazy(sand.mixed(rgb(brush.hour.glow), 0.26), foot)
  slope.add_color_stop(0, crest.css())
  slope.add_color_stop(1, crest.css(alpha: 0.0))
  pen.fill_style = slope
  pen.fill()

  pen.begin_path()
  pen.move_to(x - reach, y)
  pen.bezier_curve_to(x - reach * 0.5, y - rise * 0.2, x - reach * 0.3, y - rise * 0.9, x, y - rise)
  pen.bezier_curve_to(
    x - reach * 0.2,
    y - rise * 0.4,
    x + reach * 0.3,
    y - rise * 0.1,
    x - reach * 0.15,
    y + rise * 0.3,
  )
  pen.quadratic_curve_to(x - reach * 0.5, y + rise * 0.3, x - reach, y)
  pen.fill_style = brush.hazy(sand.mixed(rgb(brush.hour.shade), 0.3), foot).css()
  pen.fill()
}

fn draw_cactus(brush: Brush, foot: Vector) {
  size = (3.2 + 2.0 * noise(foot.x.to_int_clamped(), 7)) * presence(brush, foot, 500.0)
  limbs = [
    [(0.0, 0.0), (0.0, 0.5), (0.0, 1.0)],
    [(0.0, 0.35), (-0.27, 0.42), (-0.27, 0.72)],
    [(0.0, 0.5), (0.25, 0.56), (0.25, 0.82)],
  ]
  thickness = size * 0.16 * brush.camera.project(foot).scale
  points = limbs.map(
    limb => limb.map(
      ((across, up)) => foot + Vector { x: across * 0.87, y: across * -0.5, z: up } * size
    )
  )
  shadows = points.map(limb => brush.projected(limb.map(point => brush.shadow_of(point))))
  brush.stroke(shadows, thickness * 0.7, rgb(brush.hour.shade).css(alpha: 0.22))
  brush.stroke(
    points.map(limb => brush.projected(limb)),
    thickness,
    brush.paint(rgb(0x4f8a5b), foot, sunlight: 0.7),
  )
}
