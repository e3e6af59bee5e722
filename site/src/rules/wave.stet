// The wave: every domino of a course as it stands, falls and sinks, one tick at a time.
import ./angle { degree, right_angle, sweep }
import ./contact { Body, Pose, buried_depth, clearance, touches, widest_veer }
import ./course { Course, leads_to }
import ./domino { Domino }
import ./weight { Spin, Weight, creep, next_spin }

// A fork can be steered until just before it could meet a branch.
pub const last_steering_tilt = 22 * degree
const veer_per_tick = 45

const sinking_tilt = 64 * degree
pub const sinking_per_tick = 16

pub type Steer = Int where -1 <= it <= 1

// The runner, as the dominoes feel it. A `steer` of 1 is toward the far side.
pub data Load { index: Int, weight: Weight, steer: Steer = 0 }

// How far one domino has got in its fall.
pub data Piece { pose: Pose = Pose {}, spin: Spin = 0 }

pub fn Piece.is_buried(self) -> Bool { @pose.sunk >= buried_depth }

pub type Wave {
  pub readonly course: Course,
  pub readonly pieces: List<Piece>,
  // These are the dominoes that have begun to fall. It's a set, so none can be counted twice.
  pub readonly toppled: Set<Int>,
}
  claim @pieces.size == @course.dominoes.size
  claim every index in @toppled { 0 <= index < @pieces.size }
  // A domino that hasn't been counted hasn't moved.
  claim every index, piece in @pieces { @toppled.has(index) or piece == Piece {} }
  claim every index, piece in @pieces { can_lie(@course.dominoes[index], piece.pose) }
  // By 45 degrees, a domino has toppled each neighbor that's across a short gap and in its way.
  claim every from in 0..@pieces.size {
    every to in 0..@pieces.size {
      not is_due_to_fall(@course, @pieces, from, to) or @toppled.has(to)
    }
  }

pub spec fn is_due_to_fall(course: Course, pieces: [Piece], from: Int, to: Int) -> Bool {
  pose = pieces[from].pose
  pose.tilt >= 45 * degree and leads_to(course.dominoes, from, to, pose.veer)
}

// Only a domino that has fallen most of the way sinks, and only a fork can be steered.
spec fn can_lie(domino: Domino, pose: Pose) -> Bool {
  (pose.sunk == 0 or pose.tilt >= sinking_tilt) and (pose.veer == 0 or domino.lane == :fork)
}

pub fn Wave.new(take course: Course) -> Wave {
  claim result.toppled.size == 0

  Wave { pieces: List.filled(course.dominoes.size, Piece {}), course, toppled: Set() }
}

pub fn Wave.body(self, index: Int) -> Body { body(@course, @pieces, index) }

fn body(course: Course, pieces: [Piece], index: Int) -> Body {
  Body { domino: course.dominoes[index], pose: pieces[index].pose }
}

pub fn Wave.has_standing_camp(self, index: Int) -> Bool {
  @course.dominoes[index].has_camp and not @toppled.has(index)
}

// Whether a neighbor is touching this domino from behind.
pub fn is_pushed(course: Course, pieces: [Piece], index: Int) -> Bool {
  require pieces.size == course.dominoes.size and 0 <= index < pieces.size

  // The claims about a fall go by this function, so what it means is pinned here.
  claim result == any before in course.dominoes[index].behind {
    touches(body(course, pieces, before), body(course, pieces, index))
  }

  claim if pieces[index] == Piece {} and not result {
    every from in 0..pieces.size { not is_due_to_fall(course, pieces, from, index) }
  } by {
    prove every from in 0..pieces.size { not is_due_to_fall(course, pieces, from, index) } by {
      if is_due_to_fall(course, pieces, from, index) {
        contact.a_short_gap_is_bridged(body(course, pieces, from), body(course, pieces, index))
      }
    }
  }

  pushed = body(course, pieces, index)
  pushed.domino.behind.any(before => touches(body(course, pieces, before), pushed))
}

pub fn is_tipped(index: Int, load: Load?) -> Bool {
  load is some(runner) and runner.index == index and runner.weight > 0
}

pub fn Wave.advance(edit self, load: Load?) {
  claim identical(@course, old @course)
  claim @toppled.size >= old @toppled.size

  // A domino falls when a neighbor pushes it or the runner tips it, and never otherwise.
  claim every index in 0..@pieces.size {
    @toppled.has(index)
      == ((old @toppled).has(index) or is_pushed(@course, @pieces, index) or is_tipped(index, load))
  }

  // Whatever the formula for contact says, a push only comes from one that was already falling.
  claim every index in @toppled {
    (old @toppled).has(index)
      or is_tipped(index, load)
      or any before in @course.dominoes[index].behind { (old @toppled).has(before) }
  }

  // No domino ever rises again.
  claim have_only_fallen(old @pieces, @pieces, old @toppled)

  claim every index, piece in @pieces {
    piece.pose.sunk <= (old @pieces)[index].pose.sunk + sinking_per_tick
  }

  // However it's ridden, a domino keeps falling at least until a neighbor has toppled.
  claim every index in old @toppled {
    keeps_falling(@course, old @toppled, index, (old @pieces)[index], @pieces[index])
  }

  // The front of the wave moves first, to make room for those that lean on it.
  for index in reverse 0..@pieces.size {
    invariant every at, piece in @pieces { can_lie(@course.dominoes[at], piece.pose) }
    invariant every at in 0..index { @pieces[at].pose == (old @pieces)[at].pose }
    invariant every at, piece in @pieces {
      piece.pose.sunk <= (old @pieces)[at].pose.sunk + sinking_per_tick
    }

    invariant every done in index..@pieces.size {
      not @toppled.has(done)
        or keeps_falling(@course, @toppled, done, (old @pieces)[done], @pieces[done])
    }

    if @toppled.has(index) and not @pieces[index].is_buried() {
      fall(@course, edit @pieces, @toppled, index, load)
    }
  }

  for index in 0..@pieces.size {
    invariant every at in 0..@pieces.size {
      @toppled.has(at)
        == ((old @toppled).has(at)
          or (at < index and (is_pushed(@course, @pieces, at) or is_tipped(at, load))))
    }

    invariant every to in 0..index {
      every from in 0..@pieces.size {
        not is_due_to_fall(@course, @pieces, from, to) or @toppled.has(to)
      }
    }

    if not @toppled.has(index) and (is_pushed(@course, @pieces, index) or is_tipped(index, load)) {
      @toppled.add(index)
    }
  }
}

// `keeps_falling` takes each domino to 45 degrees, unless a neighbor has toppled before then. So no
// steering leaves both of a fork's branches standing.
pub proof fn the_route_passes_the_wave_on(wave: Wave, step: Int) {
  require 1 <= step < wave.course.route.size
  require wave.pieces[wave.course.route[step - 1]].pose.tilt >= 45 * degree

  spec from = wave.course.route[step - 1]
  claim if wave.course.dominoes[from].lane == :fork {
    has_passed_it_on(wave.course, wave.toppled, from)
  } else {
    wave.toppled.has(wave.course.route[step])
  }
}

// The pieces that had toppled have gone further down, if anywhere, and the others are untouched.
spec fn have_only_fallen(before: [Piece], after: [Piece], toppled: Set<Int>) -> Bool {
  after.size == before.size and every index, piece in before {
    if toppled.has(index) {
      after[index].pose.tilt >= piece.pose.tilt and after[index].pose.sunk >= piece.pose.sunk
    } else {
      after[index] == piece
    }
  }
}

// It has turned by a fiftieth of a degree or more, unless it's sinking or has passed the wave on.
pub spec fn keeps_falling(
  course: Course,
  toppled: Set<Int>,
  index: Int,
  before: Piece,
  after: Piece,
) -> Bool {
  after.pose.tilt >= before.pose.tilt + degree / 50
    or before.pose.tilt >= sinking_tilt
    or has_passed_it_on(course, toppled, index)
}

spec fn has_passed_it_on(course: Course, toppled: Set<Int>, index: Int) -> Bool {
  any next, domino in course.dominoes { domino.behind.has(index) and toppled.has(next) }
}

fn fall(course: Course, edit pieces: [Piece], toppled: Set<Int>, index: Int, load: Load?) {
  require toppled.has(index)
  claim have_only_fallen(old pieces, pieces, toppled)
  claim keeps_falling(course, toppled, index, (old pieces)[index], pieces[index])
  claim pieces[index].pose.sunk <= (old pieces)[index].pose.sunk + sinking_per_tick
  claim if can_lie(course.dominoes[index], (old pieces)[index].pose) {
    can_lie(course.dominoes[index], pieces[index].pose)
  }

  claim every at, piece in pieces { at == index or piece.pose == (old pieces)[at].pose }

  domino = course.dominoes[index]
  tilt_before = pieces[index].pose.tilt
  rider = if load is some(runner) and runner.index == index {
    runner
  } else {
    Load { index, weight: 0 }
  }

  pieces[index].swing(domino, rider)

  // If that took it into a neighbor, it backs off until it only rests there.
  supports = supports_of(course, pieces, index)
  leaning = body(course, pieces, index)
  overlap = supports.map(next => -clearance(leaning, body(course, pieces, next))).max() else return

  // Rounding could take it back to just short of a standing neighbor, on every tick.
  least_turn = if supports.any(next => toppled.has(next)) { 0 } else { creep }
  pieces[index].pose.tilt = max(
    leaning.pose.tilt - sweep(overlap, domino.height),
    min(tilt_before + least_turn, right_angle),
  )
  share_spin(edit pieces, toppled, index, supports)
}

// One tick of a fall, as if nothing were in the way.
fn Piece.swing(edit self, domino: Domino, rider: Load) {
  if domino.lane == :fork and @pose.tilt < last_steering_tilt {
    @pose.veer = (@pose.veer + rider.steer * veer_per_tick).clamp(-widest_veer, widest_veer)
  }

  if @pose.tilt >= sinking_tilt {
    @pose.sunk = min(@pose.sunk + sinking_per_tick, buried_depth)
  }

  @spin = next_spin(@spin, @pose.tilt, domino.height, rider.weight)
  @pose.tilt = min(@pose.tilt + @spin, right_angle)
}

// The neighbors that a domino is leaning on.
fn supports_of(course: Course, pieces: [Piece], index: Int) -> List<Int> {
  claim every next in result {
    0 <= next < course.dominoes.size and course.dominoes[next].behind.has(index)
  }

  leaning = body(course, pieces, index)
  var found = List<Int>()
  for next in course.ahead_of(index) {
    if not pieces[next].is_buried() and touches(leaning, body(course, pieces, next)) {
      found.push(next)
    }
  }

  found
}

// A domino shares its speed with the slower ones that it leans on. So a fork that meets both of its
// branches gives each a weaker push than one that was steered.
fn share_spin(edit pieces: [Piece], toppled: Set<Int>, index: Int, supports: [Int]) {
  require toppled.has(index)
  claim have_only_fallen(old pieces, pieces, toppled)

  spin = pieces[index].spin
  slower = supports.filter(next => toppled.has(next) and pieces[next].spin < spin)
  shared = (spin + slower.sum(next => pieces[next].spin)) / (slower.size + 1)
  pieces[index].spin = shared
  for next in slower { pieces[next].spin = shared }
}
