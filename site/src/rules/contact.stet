// When one domino meets the next, and when it's near enough to step across.
import ./angle { Tilt, degree, times_cosine, times_sine }
import ./domino { Domino, carries, gap, lines_up, stride, thickness }

pub const widest_veer = 1800

// How far the top of a domino has been steered toward the far side.
pub type Veer = Int where -widest_veer <= it <= widest_veer

pub data Pose { tilt: Tilt = 0, veer: Veer = 0 }

// A domino together with how it lies.
pub data Body { domino: read Domino, pose: Pose }

// The opening between two dominoes, seen from the side. It usually closes when the top front edge
// of `from` meets the back of `to`. If that edge passes over, its front comes down on the heel
// instead.
pub fn clearance(from: Body, to: Body) -> Int {
  span = to.domino.x - from.domino.x
  lean = from.pose.tilt - to.pose.tilt
  edge_to_back = times_cosine(span, to.pose.tilt) - thickness - times_sine(from.domino.height, lean)
  if lean <= 0 { return edge_to_back }

  edge_up_back = times_cosine(from.domino.height, lean) - times_sine(span, to.pose.tilt)
  if edge_up_back <= to.domino.height { return edge_to_back }

  front_to_foot = times_cosine(span, from.pose.tilt) - times_cosine(thickness, lean)
  max(edge_to_back, front_to_foot - times_sine(to.domino.height, lean))
}

// Whether `from` would ever come down on `to`, and not short of it or beside it.
fn is_aimed_at(from: Body, to: Body) -> Bool {
  gap(from.domino, to.domino) < from.domino.height
    and lines_up(from.domino, to.domino, veer: from.pose.veer)
}

pub fn touches(from: Body, to: Body) -> Bool { is_aimed_at(from, to) and clearance(from, to) <= 0 }

pub fn is_crossable(from: Body, to: Body) -> Bool {
  is_aimed_at(from, to) and clearance(from, to) <= stride
}

pub proof fn standing_neighbors_are_apart(from: Body, to: Body) {
  require gap(from.domino, to.domino) > stride and from.pose == Pose {} and to.pose == Pose {}
  claim not touches(from, to) and not is_crossable(from, to)
}

// This is what makes a course's promise worth having.
pub proof fn a_short_gap_is_bridged(from: Body, to: Body) {
  require carries(from.domino, to.domino) and to.pose.tilt == 0
  require from.pose.veer == 0 and from.pose.tilt >= 45 * degree
  claim touches(from, to) and is_crossable(from, to)

  proof angle.sine_leads_past_45_degrees(from.pose.tilt)
}

pub proof fn nothing_is_touched_from_afar(from: Body, to: Body) {
  require touches(from, to)
  claim gap(from.domino, to.domino) < from.domino.height
  claim 2 * (from.domino.y + from.pose.veer - to.domino.y).abs()
    < from.domino.width + to.domino.width
}
