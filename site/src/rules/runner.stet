// The runner, who crosses the tops of the dominoes and whose weight they feel.
import ./contact { is_crossable }
import ./domino { Lane, thickness }
import ./footing { Point, can_leap, landing, leap_target, point_on, step_target, toe }
import ./wave { Load, Steer, Wave }

pub type Pace = back | still | forward

// What the player is asking for. `leap` is true for just one tick after a press.
pub data Controls { pace: Pace = :still, steer: Steer = 0, leap: Bool = false }

pub table Jump | ticks: Int | rise: Int {
  step         | 26         | 700
  leap         | 72         | 3200
}

pub data Flight { jump: Jump, from: Point, ticks: Size = 0 }

// Leaning out over a gap hurries the fall, but at this much wobble the runner goes over the edge.
pub const wobble_limit = 1200

const top_speed = 55
const climbing_speed = 110

// A leap that's asked for in the middle of a step is remembered for this many ticks.
pub const leap_memory = 30

pub data Runner {
  // This is the domino that the runner is on, or is in the air toward.
  index: Int = 0,
  along: Int = thickness / 2,
  flight: Flight? = none,
  pace: Pace = :still,
  steer: Steer = 0,
  favored: Lane = :near,
  wobble: Int = 0,
  is_leaning_out: Bool = false,
  leap_wish: Int = 0,
}

pub fn Runner.advance(edit self, wave: Wave, controls: Controls) {
  spec nearest = leap_target(wave, old @index, (old self).feet(wave).x)

  // The only ways off a domino are a step to a neighbor that's in reach, and a leap across.
  claim can_move(wave, old self, @index)

  // A leap goes to the nearest landing place, even if it was asked for a moment ago.
  claim if @index != old @index and not can_step(wave, old @index, @index) { nearest == @index }

  // A leap that's asked for on foot is made at once, if there's somewhere to land.
  claim if controls.leap and old @flight is none and nearest is some(other) {
    @index == other and @flight?.jump == :leap
  }

  @listen(controls)
  if edit @flight is some(flight) {
    flight.ticks += 1
    if flight.ticks >= flight.jump.ticks { @flight = none }
  } else if @leap_wish > 0 and @leap_target(wave) is some(other) {
    @leap_wish = 0
    @take_off(wave, :leap, other, min(thickness / 2, toe(wave, other)))
  } else {
    @walk(wave)
  }

  @wobble = (@wobble + @wobble_change()).clamp(0, wobble_limit)
}

pub spec fn can_move(wave: Wave, runner: Runner, to: Int) -> Bool {
  to == runner.index
    or (runner.flight is none
      and (can_step(wave, runner.index, to)
        or can_leap(wave, runner.index, runner.feet(wave).x, to)))
}

spec fn can_step(wave: Wave, from: Int, to: Int) -> Bool {
  wave.course.dominoes[to].behind.has(from) and is_crossable(wave.body(from), wave.body(to))
}

fn Runner.listen(edit self, controls: Controls) {
  @pace = controls.pace
  @steer = controls.steer
  @is_leaning_out = false
  @leap_wish = if controls.leap { leap_memory } else { max(@leap_wish - 1, 0) }
  if controls.steer != 0 {
    @favored = if controls.steer > 0 { :far } else { :near }
  }
}

fn Runner.walk(edit self, wave: Wave) {
  edge = toe(wave, @index)
  match @pace {
    :forward => @along += if @along < 0 { climbing_speed } else { top_speed }
    :back if @along > 0 => @along = max(@along - top_speed, 0)
    else => {}
  }

  @along = min(@along, edge)
  if @pace != :forward or @along < edge { return }
  if step_target(wave, @index, @favored) is some(next) {
    @take_off(wave, :step, next, landing(wave, next))
  } else {
    @is_leaning_out = true
  }
}

fn Runner.take_off(edit self, wave: Wave, jump: Jump, index: Int, along: Int) {
  @flight = Flight { jump, from: @feet(wave) }
  @index = index
  @along = along
}

fn Runner.wobble_change(self) -> Int {
  if @is_leaning_out { 6 } else if @pace == :forward { -2 } else { -18 }
}

pub fn Runner.leap_target(self, wave: Wave) -> Int? { leap_target(wave, @index, @feet(wave).x) }

// Whether there's somewhere to land, and a leap that was asked for now wouldn't be forgotten first.
pub fn Runner.would_leap(self, wave: Wave) -> Bool {
  ticks_left = if @flight is some(flight) { flight.jump.ticks - flight.ticks } else { 0 }
  ticks_left < leap_memory and @leap_target(wave) is not none
}

// A quarter of the runner's effect comes from where they stand, and the rest from how they lean.
pub fn Runner.load(self) -> Load? {
  claim (result is none) == (@flight is not none)
  claim if result is some(load) {
    load.index == @index
      and (@pace != :forward or load.weight > 0)
      and (@pace != :back or load.weight < 0)
  }

  if @flight is not none { return none }
  stance = 30 * @along.clamp(0, thickness) / thickness - 15
  lean = match @pace {
    :back => -45
    :still => 0
    :forward => 45
  }

  Load { index: @index, weight: stance + lean, steer: @steer }
}

pub fn Runner.feet(self, wave: Wave) -> Point {
  to = point_on(wave, @index, @along)
  Flight { jump, from, ticks } = @flight else return to
  arc = 4 * jump.rise * ticks * (jump.ticks - ticks) / (jump.ticks * jump.ticks)
  Point {
    x: from.x + (to.x - from.x) * ticks / jump.ticks,
    y: from.y + (to.y - from.y) * ticks / jump.ticks,
    z: from.z + (to.z - from.z) * ticks / jump.ticks + arc,
  }
}
