// When one domino meets the next, and when it's near enough to step across.
import ./angle { Tilt, degree, times_cosine, times_sine }
import ./domino { Domino, carries, gap, lines_up, stride, thickness }

pub const widest_veer = 1800

// How far a domino has been steered toward the far side. The whole of it slides, foot and all.
pub type Veer = Int where -widest_veer <= it <= widest_veer

pub const buried_depth = 6000

// How far a domino has gone down into the sand.
pub type Depth = Int where 0 <= it <= buried_depth

pub data Pose { tilt: Tilt = 0, veer: Veer = 0, sunk: Depth = 0 }

// A domino together with how it lies.
pub data Body { domino: read Domino, pose: Pose }

// The opening between two dominoes, seen from the side. It usually closes when the top front edge
// of `from` meets the back of `to`. If that edge passes over, its front comes down on the heel.
pub fn clearance(from: Body, to: Body) -> Int {
  lean = from.pose.tilt - to.pose.tilt
  to_back = edge_to_back(from, to)
  if lean <= 0 { return to_back }

  over = edge_over_top(from, to)
  if over <= 0 { return to_back }

  is_short_of_heel = to_back > 0 and times_sine(to_back, lean) > times_cosine(over, lean)
  if is_short_of_heel { return (to_back * to_back + over * over).isqrt() }
  max(to_back, front_to_heel(from, to))
}

// Each of these three is measured square to the face that it names.
fn edge_to_back(from: Body, to: Body) -> Int {
  reach = times_sine(from.domino.height, from.pose.tilt - to.pose.tilt)
  between_pivots(from, to, to.pose.tilt) - thickness - reach
}

fn edge_over_top(from: Body, to: Body) -> Int {
  tilt = to.pose.tilt
  pivot_up = times_cosine(drop(from, to), tilt) - times_sine(to.domino.x - from.domino.x, tilt)
  pivot_up + times_cosine(from.domino.height, from.pose.tilt - tilt) - to.domino.height
}

fn front_to_heel(from: Body, to: Body) -> Int {
  lean = from.pose.tilt - to.pose.tilt
  pivot_to_heel = times_cosine(thickness, lean) + times_sine(to.domino.height, lean)
  between_pivots(from, to, from.pose.tilt) - pivot_to_heel
}

// How far apart the pivots are, square to the front of a domino that has this tilt.
fn between_pivots(from: Body, to: Body, tilt: Tilt) -> Int {
  times_cosine(to.domino.x - from.domino.x, tilt) + times_sine(drop(from, to), tilt)
}

// How much further `to` has sunk. If `from` sinks first, it just goes down through its neighbor.
fn drop(from: Body, to: Body) -> Int { max(to.pose.sunk - from.pose.sunk, 0) }

// Whether `from` would ever come down on `to`, and not short of it or beside it.
pub fn is_aimed_at(from: Body, to: Body) -> Bool {
  gap(from.domino, to.domino) < from.domino.height
    and lines_up(from.domino, to.domino, veer: from.pose.veer)
}

pub fn touches(from: Body, to: Body) -> Bool { is_aimed_at(from, to) and clearance(from, to) <= 0 }

pub fn is_crossable(from: Body, to: Body) -> Bool {
  is_aimed_at(from, to) and clearance(from, to) <= stride
}

pub proof fn standing_neighbors_are_apart(from: Body, to: Body) {
  require gap(from.domino, to.domino) > stride and from.pose == Pose {} and to.pose == Pose {}
  claim not touches(from, to) and not is_crossable(from, to)
}

// This is what makes a course's promise worth having.
pub proof fn a_short_gap_is_bridged(from: Body, to: Body) {
  require carries(from.domino, to.domino, veer: from.pose.veer)
  require from.pose.tilt >= 45 * degree and to.pose.tilt == 0 and to.pose.sunk == 0
  claim touches(from, to) and is_crossable(from, to)

  prove edge_to_back(from, to) <= 0 by { angle.sine_past_45_degrees(from.pose.tilt) }

  // Past 45 degrees, a domino's front is below any heel that's as high as the gap is wide. The 10
  // is room for rounding.
  prove front_to_heel(from, to) <= 0 by {
    angle.sine_leads_cosine(
      from.pose.tilt,
      to.domino.x - from.domino.x,
      thickness,
      to.domino.height - 10,
    )
  }
}

pub proof fn nothing_is_touched_from_afar(from: Body, to: Body) {
  require touches(from, to)
  claim gap(from.domino, to.domino) < from.domino.height
  claim 2 * (from.domino.y + from.pose.veer - to.domino.y).abs()
    < from.domino.width + to.domino.width
}
