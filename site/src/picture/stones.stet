// The rocks that the rows fork around, and the rubble where a domino has crumbled.
import math { tau }
import ../rules/desert { Spot }
import ./brush { noise }
import ./camera { Vector, meters }
import ./solid { Face }

pub fn foot(spot: Spot) -> Vector { Vector { x: meters(spot.x), y: meters(spot.y) } }

pub fn rock(spot: Spot) -> List<Face> {
  radius = meters(spot.radius)
  stump(foot(spot), radius, radius * (1.7 + 0.9 * noise(spot.x, 1)), 7, spot.x)
}

// The pieces are in order from the back to the front.
pub fn rubble(spot: Spot) -> List<Face> {
  var faces = List<Face>()
  for piece in 0..3 {
    offset = Vector { x: noise(spot.x, piece) - 1.0, y: 1.3 - 1.3 * F64(piece) }
    faces.append(
      stump(foot(spot) + offset, 0.95, 0.5 + 1.3 * noise(spot.x, piece + 3), 4, spot.x + piece)
    )
  }

  faces
}

// A tapered block with a sloping top.
fn stump(foot: Vector, radius: F64, height: F64, sides: Int, seed: Int) -> List<Face> {
  angles = List.filled_by(sides, side => tau * (F64(side) + 0.4 * noise(seed, side)) / F64(sides))
  spokes = angles.map(angle => Vector { x: angle.cos(), y: angle.sin() } * radius)
  slope = noise(seed, 9) - 0.4
  base = spokes.map(spoke => foot + spoke)
  top = spokes.map(spoke => (foot + spoke * 0.58).raised(height + spoke.x * slope * 0.5))

  var faces = List<Face>()
  for side, angle in angles {
    next = (side + 1) % sides
    sunlight = 0.66 - 0.28 * (angle + 0.9).cos()
    faces.push(Face { corners: [base[side], base[next], top[next], top[side]], sunlight })
  }

  faces.push(Face { corners: top, sunlight: 1.0 })
  faces
}
