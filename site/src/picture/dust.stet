// Sand in the air: the dust devils, and what a sinking domino throws up.
import browser
import math { tau }
import ../rules/devil { Devil }
import ./brush { Brush, noise }
import ./camera { Vector, meters }
import ./light { rgb }
import ./tiles { Tile }

const devil_height = 14.0

pub fn devil_foot(devil: Devil, tick: Int) -> Vector {
  Vector { x: meters(devil.x), y: meters(devil.y_at(tick)) }
}

pub fn draw_devil(brush: Brush, foot: Vector) {
  pen = brush.pen
  body = if brush.hour == :night { 0x9aa4d8 } else { brush.hour.shade }
  murk = brush.hazy(rgb(brush.hour.sand).mixed(rgb(body), 0.75), foot)
  pale = brush.hazy(rgb(brush.hour.sand).mixed(rgb(brush.hour.glow), 0.75), foot)
  for ring in 0..32 {
    share = F64(ring) / 31.0
    sway = Vector { x: 0.45 * (brush.seconds * 5.0 - share * 7.0).sin() }
    at = brush.camera.project((foot + sway).raised(share * devil_height))
    width = (0.6 + 2.3 * share.pow(1.2)) * at.scale
    pen.begin_path()
    pen.ellipse(at.x, at.y, width, width * 0.3, 0, 0, tau)
    pen.fill_style = murk.css(alpha: 0.34)
    pen.fill()

    turn = brush.seconds * 11.0 + F64(ring) * 2.1
    pen.begin_path()
    pen.ellipse(at.x, at.y, width * 1.1, width * 0.33, 0, turn, turn + 2.6)
    pen.stroke_style = pale.css(alpha: 0.85)
    pen.line_width = at.scale * 0.13
    pen.stroke()
  }
}

// `progress` runs from 0 as a domino begins to sink, to 1 when it's gone.
pub fn draw_puffs(brush: Brush, tile: Tile, progress: F64) {
  color = rgb(brush.hour.sand).mixed(rgb(brush.hour.glow), 0.45)
  for puff in 0..9 {
    along = noise(tile.index, puff)
    age = (progress - along * 0.5) * 2.0
    if not (0.0 < age < 1.0) { continue }
    side = if puff % 3 == 0 { 1.1 + age * 0.4 } else { -0.05 - age * 0.4 }
    at = brush.camera.project(tile.at(0.0, side, along).on_ground().raised(0.2 + age * 1.5))
    size = (0.35 + age * (0.6 + noise(puff, tile.index))) * at.scale
    brush.disc(at.x, at.y, size, color.css(alpha: 0.7 * (1.0 - age)))
  }
}
