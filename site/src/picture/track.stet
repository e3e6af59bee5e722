// The track that a dust devil has scoured in the sand, which shows where it will cross the row.
import browser
import math { tau }
import ../rules/devil { Devil, radius, sweep_width }
import ./brush { Brush, noise }
import ./camera { Pixel, Vector, meters }
import ./light { Color, rgb }

// It's a dark hollow between drifts of pale sand, so that it can't be taken for a shadow, and shows
// at night too.
pub fn draw(brush: Brush, devil: Devil) {
  middle = Vector { x: meters(devil.x), y: meters(devil.y) }
  if not brush.camera.sees(middle, 15.0) { return }
  sand = rgb(brush.hour.sand)
  deep = Color { red: sand.red * 0.44, green: sand.green * 0.28, blue: sand.blue * 0.22 }
  dark = brush.hazy(deep, middle)
  pale = brush.hazy(sand.mixed(rgb(brush.hour.glow), 0.9), middle)
  for size in [1.8, 1.55, 1.35] { draw_layer(brush, middle, size, pale) }
  for size in [1.15, 1.05, 0.9, 0.75] { draw_layer(brush, middle, size, dark) }

  draw_ripples(brush, middle, 1.7, pale)
  draw_ripples(brush, middle, 1.3, dark)
  draw_ripples(brush, middle, 1.0, sand.mixed(pale, 0.3))
  draw_grit(brush, middle, 2.2, dark)
  draw_grit(brush, middle, 1.5, pale)
}

// Thin layers fade into one another, and leave no straight edge. Here and below, `size` is a
// multiple of the devil's width, and each size has its own irregularities.
fn draw_layer(brush: Brush, middle: Vector, size: F64, color: Color) {
  brush.pen.begin_path()
  for scoop in scoops(brush, middle, 14, size) { trace_scoop(brush, scoop, 0.0, tau) }
  brush.pen.fill_style = color.css(alpha: 0.38)
  brush.pen.fill()
}

fn draw_ripples(brush: Brush, middle: Vector, size: F64, color: Color) {
  brush.pen.begin_path()
  for index, scoop in scoops(brush, middle, 26, size) {
    from = tau * noise(index, seed_of(size) + 2)
    trace_scoop(brush, scoop, from, from + 1.9)
  }

  brush.pen.line_width = 0.09 * brush.camera.project(middle).scale
  brush.pen.stroke_style = color.css(alpha: 0.6)
  brush.pen.stroke()
}

fn draw_grit(brush: Brush, middle: Vector, size: F64, color: Color) {
  brush.pen.begin_path()
  for grain in 0..70 {
    x = meters(radius) * size * (2.0 * noise(grain, seed_of(size)) - 1.0)
    y = 1.15 * along_track(noise(grain, seed_of(size) + 1))
    at = brush.camera.project(middle + Vector { x, y })
    brush.pen.rect(at.x, at.y, 0.14 * at.scale, 0.08 * at.scale)
  }

  brush.pen.fill_style = color.css(alpha: 0.6)
  brush.pen.fill()
}

fn seed_of(size: F64) -> Int { (100.0 * size).to_int_clamped() }

// A round patch of the ground. Its radius is in meters.
data Scoop { at: Pixel, radius: F64 }

// An uneven line of them, from one end of a track to the other.
fn scoops(brush: Brush, middle: Vector, count: Int, size: F64) -> List<Scoop> {
  List.filled_by(count, index => {
    x = 0.7 * (noise(index, seed_of(size)) - 0.5)
    y = along_track(F64(index) / F64(count - 1))
    Scoop {
      at: brush.camera.project(middle + Vector { x, y }),
      radius: meters(radius) * size * (0.8 + 0.35 * noise(index, seed_of(size) + 1)),
    }
  })
}

fn along_track(share: F64) -> F64 { meters(sweep_width) * (2.0 * share - 1.0) }

// Adds its edge between two angles to the current path.
fn trace_scoop(brush: Brush, scoop: Scoop, from: F64, to: F64) {
  (at, width) = (scoop.at, scoop.radius * scoop.at.scale)
  brush.pen.move_to(at.x + width * from.cos(), at.y + 0.45 * width * from.sin())
  brush.pen.ellipse(at.x, at.y, width, 0.45 * width, 0, from, to)
}
