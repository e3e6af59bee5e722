// Dominoes as rectangles seen from the side, with real sines. Tests hold the rules' formulas up to
// this, so it has to stay apart from them. Lengths are in millimeters.
import ./course { Course }
import ./domino { Domino }
import ./wave { Piece }

pub data Corner { x: F64, z: F64 }

// The corners go around from the pivot: the top front edge, the heel, and the bottom back edge.
pub data Outline { corners: List<Corner> }

pub fn Outline.new(domino: Domino, tilt: Int, sunk: Int) -> Outline {
  angle = (F64(tilt) / 10_000.0).to_radians()
  (height, depth) = (F64(domino.height), 1300.0)
  var corners = List<Corner>()
  for (back, up) in [(0.0, 0.0), (0.0, height), (depth, height), (depth, 0.0)] {
    corners.push(Corner {
      x: F64(domino.x) + up * angle.sin() - back * angle.cos(),
      z: up * angle.cos() + back * angle.sin() - F64(sunk),
    })
  }

  Outline { corners }
}

pub fn outline(course: Course, pieces: [Piece], index: Int) -> Outline {
  pose = pieces[index].pose
  Outline(course.dominoes[index], pose.tilt, pose.sunk)
}

// The air between two dominoes. If they overlap, it's below 0 by how deep they do.
pub fn air_between(one: Outline, other: Outline) -> F64 {
  apart = max(one.furthest_beyond_a_side(other), other.furthest_beyond_a_side(one))
  if apart <= 0.0 { apart } else { min(one.nearest_corner(other), other.nearest_corner(one)) }
}

// Two rectangles are apart just when one of them lies wholly beyond a side of the other.
fn Outline.furthest_beyond_a_side(self, other: Outline) -> F64 {
  var furthest = -1e9
  for side in 0..4 {
    var least = 1e9
    for corner in other.corners { least = min(least, @from_side(side, corner).out) }

    furthest = max(furthest, least)
  }

  furthest
}

fn Outline.nearest_corner(self, other: Outline) -> F64 {
  var nearest = 1e9
  for side in 0..4 {
    for corner in other.corners {
      Placing { out, past_end } = @from_side(side, corner)
      nearest = min(nearest, out.hypot(past_end))
    }
  }

  nearest
}

// Where a point is: how far outside the line of a side, and how far beyond either of its ends.
data Placing { out: F64, past_end: F64 }

fn Outline.from_side(self, side: Int, point: Corner) -> Placing {
  (start, end) = (@corners[side], @corners[(side + 1) % 4])
  (run, rise) = (end.x - start.x, end.z - start.z)
  length = run.hypot(rise)
  along = ((point.x - start.x) * run + (point.z - start.z) * rise) / length
  Placing {
    out: ((point.x - start.x) * rise - (point.z - start.z) * run) / length,
    past_end: along - along.clamp(0.0, length),
  }
}

test "the air between two dominoes, in poses that can be worked out by hand" {
  first = Domino { x: 0, y: 0, height: 8000, width: 3400 }
  second = Domino { ..first, x: 5300 }
  (one, other, air) = each(
    (Outline(first, 0, 0), Outline(second, 0, 0), 4000.0),
    (Outline(first, 300_000, 0), Outline(second, 0, 0), 0.0),
    (Outline(first, 300_000, 0), Outline(Domino { ..second, x: 5200 }, 0, 0), -100.0),
    (Outline(first, 0, 0), Outline(second, 0, 11_000), 5000.0),
    (Outline(first, 900_000, 0), Outline(second, 900_000, 2000), 700.0),
  )
  expect (air_between(one, other) - air).abs() < 0.001
  expect (air_between(other, one) - air).abs() < 0.001
}
