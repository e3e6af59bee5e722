// The things in the picture that tell the player something: water, balance and where a leap goes.
import browser
import math { pi, tau }
import ../rules/footing { point_on }
import ../rules/run { Run, last_water_tilt }
import ../rules/runner { wobble_limit }
import ./brush { Brush }
import ./camera { Camera, Pixel, Vector, meters, place }
import ./light { rgb }
import ./tiles { Glaze }

// However small the screen, the ring is twice this many pixels wide.
const least_ring_size = 22.0

// Water hangs above its domino. It bursts if the domino falls from under it, and is gone at once if
// the runner collects it.
pub fn draw_water(brush: Brush, run: Run, index: Int) {
  domino = run.wave.course.dominoes[index]
  missed = F64(run.wave.pieces[index].pose.tilt - last_water_tilt) / F64(last_water_tilt)
  if not domino.has_water or run.water.has(index) or missed >= 1.0 { return }

  bob = 0.18 * (brush.seconds * 3.0 + F64(index)).sin()
  at = brush.camera.project(Vector {
    x: meters(domino.x) - 0.4,
    y: meters(domino.y),
    z: meters(domino.height) + 1.5 + bob,
  })

  size = 0.62 * at.scale * (1.0 - max(missed, 0.0))
  brush.disc(at.x, at.y - size * 0.3, size * 2.1, "rgb(255 255 255 / 30%)")
  brush.pen.begin_path()
  brush.pen.arc(at.x, at.y, size, -0.17 * pi, 1.17 * pi)
  brush.pen.line_to(at.x, at.y - size * 1.95)
  brush.pen.fill_style = "#189fe8"
  brush.pen.fill()
  brush.disc(at.x - size * 0.35, at.y, size * 0.25, "#dff6ff")
}

// An arc over the runner's head fills up and reddens as they lose their balance.
pub fn draw_wobble(brush: Brush, run: Run) {
  share = F64(run.runner.wobble) / F64(wobble_limit)
  if share < 0.08 { return }
  at = brush.camera.project(place(run.feet()).raised(1.7))
  color = rgb(0xffe066).mixed(rgb(0xff2d3d), share * 2.0 - 0.5)
  draw_arc(brush, at, 1.0, 0.5, "rgb(30 20 50 / 45%)")
  draw_arc(brush, at, share, 0.32, color.css())
}

fn draw_arc(brush: Brush, at: Pixel, share: F64, width: F64, style: Str) {
  brush.pen.begin_path()
  brush.pen.arc(at.x, at.y, 2.6 * at.scale, 1.22 * pi, (1.22 + 0.56 * share) * pi)
  brush.pen.line_width = width * at.scale
  brush.pen.stroke_style = style
  brush.pen.stroke()
}

// Where a leap would land. `size` is half its width, in pixels.
pub data Ring { at: Pixel, size: F64, color: Int }

pub fn ring(camera: Camera, run: Run) -> Ring? {
  target = try run.runner.leap_target(run.wave)
  at = camera.project(place(point_on(run.wave, target, 0)) + Vector { x: 0.6 })
  Ring {
    at,
    size: max(1.9 * at.scale, least_ring_size),
    color: if run.wave.has_standing_camp(target) { Glaze.purple.body } else { 0x2fe8d6 },
  }
}

// It has a dark edge and a light one, to stand out on any domino at any hour.
pub fn draw_leap_target(brush: Brush, run: Run) {
  Ring { at, size, color } = ring(brush.camera, run) else return
  pulsed = size * (1.0 + 0.06 * (brush.seconds * 8.0).sin())
  brush.pen.begin_path()
  brush.pen.ellipse(at.x, at.y, pulsed, pulsed * 0.5, 0, 0, tau)
  for (width, shade) in [(0.5, 0x1b1430), (0.38, 0xffffff), (0.26, color)] {
    brush.pen.line_width = width * size
    brush.pen.stroke_style = rgb(shade).css()
    brush.pen.stroke()
  }
}
