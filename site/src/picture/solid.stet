// Draws convex solids that may be partly under the sand.
import browser
import ./brush { Brush }
import ./camera { Pixel, Vector }
import ./light { Color }

// Its corners go counterclockwise, seen from outside.
pub data Face { corners: List<Vector>, sunlight: F64 }

pub fn draw(brush: Brush, faces: [Face], color: Color) {
  for face in faces {
    corners = above_ground(face.corners)
    outline = brush.projected(corners)
    if not is_counterclockwise(outline) { continue }
    brush.fill(outline, brush.paint(color, corners[0], sunlight: face.sunlight))
    if outline[0].scale < 7.0 { continue }

    // A slightly darker edge tells one domino from the next, and closes the seams between faces.
    brush.pen.stroke_style = brush.paint(color, corners[0], sunlight: face.sunlight - 0.2)
    brush.pen.line_width = 0.06 * outline[0].scale
    brush.pen.stroke()
  }
}

// Adds a solid's shadow to the current path. Shadows are filled all at once, so that they don't
// darken where they overlap.
pub fn trace_shadow(brush: Brush, faces: [Face]) {
  for face in faces {
    outline = brush.projected(above_ground(face.corners).map(corner => brush.shadow_of(corner)))
    if is_counterclockwise(outline) { brush.trace(outline) }
  }
}

pub fn is_counterclockwise(outline: [Pixel]) -> Bool {
  var area = 0.0
  for index, corner in outline {
    next = outline[(index + 1) % outline.size]
    area += next.x * corner.y - corner.x * next.y
  }

  area > 0.0
}

// The part of a polygon that's out of the sand.
fn above_ground(corners: [Vector]) -> List<Vector> {
  var kept = List<Vector>()
  for index, corner in corners {
    next = corners[(index + 1) % corners.size]
    if corner.z >= 0.0 { kept.push(corner) }
    if (corner.z >= 0.0) != (next.z >= 0.0) {
      kept.push(corner + (next - corner) * (corner.z / (corner.z - next.z)))
    }
  }

  kept
}

expect above_ground([Vector { z: 1.0 }, Vector { x: 2.0, z: -1.0 }, Vector { z: -1.0 }])
  == [Vector { z: 1.0 }, Vector { x: 1.0 }, Vector {}]

expect above_ground([Vector { z: -1.0 }, Vector { x: 2.0, z: -1.0 }, Vector { z: -2.0 }]).is_empty()
