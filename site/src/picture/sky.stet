// The sky, and the mesas along the horizon.
import browser
import ./brush { Brush, noise }
import ./camera { Pixel }
import ./light { rgb }

pub fn draw(brush: Brush) {
  (pen, camera) = (brush.pen, brush.camera)
  air = pen.create_linear_gradient(0, 0, 0, camera.horizon)
  air.add_color_stop(0, rgb(brush.hour.zenith).css())
  air.add_color_stop(1, rgb(brush.hour.haze).css())
  pen.fill_style = air
  pen.fill_rect(0, 0, camera.width, camera.horizon + 1.0)

  if brush.hour == :night { draw_stars(brush) }
  draw_sun(brush)
  draw_clouds(brush)
  draw_mesas(brush, layer: 1, tallest: 0.3, darkness: 0.14)
  draw_mesas(brush, layer: 2, tallest: 0.17, darkness: 0.27)
}

fn draw_stars(brush: Brush) {
  for star in 0..90 {
    height = noise(star, 1)
    twinkle = 0.7 + 0.3 * (brush.seconds * 2.0 + F64(star)).sin()
    style = rgb(0xffffff).css(alpha: twinkle * (1.0 - height))
    brush.disc(
      noise(star, 0) * brush.camera.width,
      height * brush.camera.horizon,
      0.6 + noise(star, 2),
      style,
    )
  }
}

// At night this is the moon.
fn draw_sun(brush: Brush) {
  horizon = brush.camera.horizon
  (x, y) = (brush.camera.width * 0.68, horizon * (1.0 - brush.hour.sun_height))
  radius = horizon * (0.27 - 0.2 * brush.hour.sun_height)
  glow = rgb(brush.hour.glow)
  halo = brush.pen.create_radial_gradient(x, y, radius, x, y, radius * 5.0)
  halo.add_color_stop(0, glow.css(alpha: 0.45))
  halo.add_color_stop(0.35, glow.css(alpha: 0.14))
  halo.add_color_stop(1, glow.css(alpha: 0.0))
  brush.pen.fill_style = halo
  brush.pen.fill_rect(x - radius * 5.0, 0, radius * 10.0, horizon)
  brush.disc(x, y, radius, glow.mixed(rgb(0xffffff), 0.5).css())
}

fn draw_clouds(brush: Brush) {
  (pen, horizon) = (brush.pen, brush.camera.horizon)
  pen.fill_style = rgb(brush.hour.glow).css(alpha: if brush.hour == :night { 0.07 } else { 0.24 })
  pen.begin_path()
  for cloud in 0..6 {
    length = horizon * (0.6 + 0.8 * noise(cloud, 5))
    span = brush.camera.width + 2.0 * length
    x = (noise(cloud, 6) * span - brush.camera.focus.x * 0.35).floor_mod(span) - 1.5 * length
    y = horizon * (0.2 + 0.09 * F64(cloud))
    thickness = horizon * 0.04
    pen.round_rect(x, y, length, thickness, thickness)
    pen.round_rect(x + length * 0.25, y - thickness * 0.8, length * 0.45, thickness, thickness)
  }

  pen.fill()
}

// The nearer layers slide past faster.
fn draw_mesas(brush: Brush, layer: Int = 1, tallest: F64 = 0.3, darkness: F64 = 0.2) {
  horizon = brush.camera.horizon
  spacing = horizon * 1.1
  slide = brush.camera.focus.x * F64(layer) * 0.003
  first = slide.floor().to_int_clamped() - 1
  brush.pen.begin_path()
  for mesa in first..first + (brush.camera.width / spacing).to_int_clamped(0, 200) + 3 {
    left = (F64(mesa) - slide + 0.5 * noise(mesa, layer)) * spacing
    width = spacing * (0.3 + 0.8 * noise(mesa, layer + 10))
    height = horizon * tallest * (0.25 + 0.75 * noise(mesa, layer + 20))
    outline = [
      (-0.35, 0.0), (0.05, 0.45), (0.14, 0.95), (0.2, 1.0), (0.6, 1.0), (0.66, 0.72), (0.82, 0.7),
      (0.9, 0.35), (1.3, 0.0),
    ]
    brush.trace(outline.map(((x, y)) => Pixel {
      x: left + x * width,
      y: horizon + 1.0 - y * height,
    }))
  }

  brush.pen.fill_style = rgb(brush.hour.haze).mixed(rgb(brush.hour.shade), darkness).css()
  brush.pen.fill()
}
