// The camps: their tents, their campers, and the banners that show where they are.
import ../rules/angle { degree }
import ../rules/contact { buried_depth }
import ../rules/wave { Wave }
import ./brush { Brush }
import ./camera { Pixel, Vector, meters }
import ./light { rgb }
import ./solid { Face }
import ./tiles { Glaze, Tile }

const ink = "#2a1440"
const tent_color = 0xdcb4ff
const robe_colors = [0xfffaf0, 0xffc857, 0xfffaf0]

// `collapse` runs from 0 to 1, and `meters_fled` is about how far the campers have run.
pub data Camp { foot: Vector, collapse: F64, meters_fled: F64 }

// This goes by the domino and not by the score, so tents still go down after a run has ended.
pub fn Camp.new(wave: Wave, index: Int) -> Camp {
  body = wave.body(index)
  degrees = F64(body.pose.tilt) / F64(degree)
  Camp {
    foot: Vector { x: meters(body.domino.x) + 1.25, y: meters(body.domino.y) },
    collapse: min(degrees / 40.0, 1.0),
    meters_fled: 0.6 * min(degrees, 64.0).sqrt() + 5.0 * F64(body.pose.sunk) / F64(buried_depth),
  }
}

// They're in order from the back to the front, and each has its door toward the viewer.
pub fn Camp.tents(self) -> List<List<Face>> {
  List.filled_by(3, tent => {
    middle = @foot + Vector { y: 2.4 - 2.4 * F64(tent) }
    half = Vector { x: 1.1 + 0.5 * @collapse }
    ridge = Vector { x: 0.8 * @collapse, z: 2.8 - 2.6 * @collapse }
    (front, back) = (middle - Vector { y: 1.0 }, middle + Vector { y: 1.0 })
    [
      Face { corners: [back - half, front - half, front + ridge, back + ridge], sunlight: 0.85 },
      Face { corners: [front + half, back + half, back + ridge, front + ridge], sunlight: 1.0 },
      Face { corners: [front - half, front + half, front + ridge], sunlight: 0.65 },
    ]
  })
}

pub fn draw_tents(brush: Brush, camp: Camp) {
  for faces in camp.tents() {
    solid.draw(brush, faces, rgb(tent_color))
    [left, right, top] = faces[2].corners else panic("a tent's front is a triangle")
    sill = (left + right) * 0.5
    door = [left, right, top].map(corner => sill + (corner - sill) * 0.55)
    brush.fill(brush.projected(door), brush.paint(rgb(0x3a2050), sill))
  }
}

// They run away from the rocks between the branches, and forward, which keeps them in view.
pub fn draw_campers(brush: Brush, camp: Camp) {
  is_running = 0.0 < camp.meters_fled < 9.5
  for camper, color in robe_colors {
    spread = F64(camper) - 1.0
    away = (4.3 + 0.3 * spread.abs() + 0.6 * camp.meters_fled).copysign(camp.foot.y)
    foot = camp.foot + Vector { x: spread * 1.1 + camp.meters_fled * (1.0 + 0.2 * spread), y: away }
    swing = if is_running { 0.5 * (brush.seconds * 20.0 + F64(camper) * 2.0).sin() } else { 0.15 }
    hands = if camp.meters_fled > 0.0 { 2.1 } else { 0.8 }
    at = brush.camera.project(foot)
    limbs = [
      placed(at, [(-swing, 0.0), (0.0, 0.8), (swing, 0.0)]),
      placed(at, [(-0.5, hands), (0.0, 1.4), (0.5, hands)]),
    ]
    skin = brush.paint(rgb(0x8a5230), foot)
    brush.stroke(limbs, 0.18 * at.scale, skin)
    brush.fill(
      placed(at, [(-0.42, 0.5), (0.42, 0.5), (0.2, 1.55), (-0.2, 1.55)]),
      brush.paint(rgb(color), foot),
    )
    brush.disc(at.x, at.y - 1.8 * at.scale, 0.27 * at.scale, skin)
  }
}

// A banner isn't dimmed by the hour or the haze. It shrinks away as its domino falls.
pub fn draw_banner(brush: Brush, wave: Wave, index: Int) {
  top = Tile(wave, index).at(0.5, 0.5, 1.0)
  size = 1.0 - Camp(wave, index).collapse
  if size <= 0.0 or not brush.camera.sees(top, 6.0) { return }

  base = brush.camera.project(top)
  at = Pixel { ..base, scale: base.scale * size }
  flutter = 0.15 * (brush.seconds * 6.0 + F64(index)).sin()
  pole = placed(at, [(0.0, 0.0), (0.0, 6.4)])

  // It flies back along the row, since what's ahead is near the edge of a phone.
  cloth = placed(at, [
    (0.0, 6.3),
    (-3.7, 6.3 + flutter),
    (-3.0, 5.1),
    (-3.7, 3.9 + flutter),
    (0.0, 3.9),
    (0.0, 6.3),
  ])
  tent =
    placed(at, [(-2.1, 4.5), (-1.35, 5.8), (-0.6, 4.5), (-1.1, 4.5), (-1.35, 5.1), (-1.6, 4.5)])
  brush.stroke([pole, cloth], 0.5 * at.scale, ink)
  brush.fill(cloth, rgb(Glaze.purple.body).css())
  brush.stroke([pole, cloth], 0.2 * at.scale, "white")
  brush.fill(tent, "white")
}

// A flat shape that faces the viewer, from points in meters to the right of `at` and above it.
fn placed(at: Pixel, points: [(F64, F64)]) -> List<Pixel> {
  points.map(((right, up)) => Pixel { ..at, x: at.x + right * at.scale, y: at.y - up * at.scale })
}
