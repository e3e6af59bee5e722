// A domino as it stands, before anything has touched it. Lengths are whole millimeters. x runs
// along the row toward the oasis, y runs across it away from the viewer, and z is up.

pub const thickness = 1300

// The widest opening that the runner can step over.
pub const stride = 1100

// How far something is from the middle of the course.
pub type Offset = Int where -50_000 <= it <= 50_000

pub type Height = Int where 6000 <= it <= 9600
pub type Width = Int where 3000 <= it <= 5200

// A row is a single trunk until a fork, where it splits into a far and a near branch.
pub type Lane = trunk | fork | far | near

pub fn Lane.is_branch(self) -> Bool { self is :far | :near }

pub fn Lane.opposite(self) -> Lane? {
  match self {
    :far => Lane.near
    :near => Lane.far
    else => none
  }
}

pub data Domino {
  // This is the middle of the front bottom edge, on which it pivots.
  x: Int,
  y: Offset,
  height: Height,
  width: Width,
  lane: Lane = :trunk,
  // These are the indexes of the neighbors that fall toward it. Where branches meet there are two.
  behind: List<Int> = [],
  has_water: Bool = false,
  // A camp is pitched in its path, and is flattened if it falls.
  has_camp: Bool = false,
}

// Whether a fork's two branches meet here.
pub fn Domino.is_meeting(self) -> Bool { @behind.size > 1 }

// The open space between two standing dominoes.
pub fn gap(from: Domino, to: Domino) -> Int { to.x - thickness - from.x }

// Whether `from` would meet `to` or pass beside it, if it were `veer` off to the side.
pub fn lines_up(from: Domino, to: Domino, veer: Int = 0) -> Bool {
  2 * (from.y + veer - to.y).abs() < from.width + to.width
}

// Whether a gap is short enough to carry the wave. Seven tenths of a domino's height is how far it
// reaches at 45 degrees, and by then it would be over the head of one that's no taller than the
// gap.
pub fn carries(from: Domino, to: Domino, veer: Int = 0) -> Bool {
  10 * gap(from, to) <= min(7 * from.height, 9 * to.height) and lines_up(from, to, veer: veer)
}
