// One attempt at a desert, from the first domino to the oasis or the sand.
import ./angle { degree }
import ./desert { Desert }
import ./devil { Devil }
import ./domino { thickness }
import ./footing { Point, can_leap, leap_target }
import ./runner { Controls, Runner, can_move, wobble_limit }
import ./wave { Wave, is_pushed, keeps_falling, sinking_per_tick }

// Water hangs just above a standing domino, so it's out of reach once that leans further than this.
pub const last_water_tilt = 24 * degree

// The last domino delivers the runner to the oasis when it leans this far.
const arrival_tilt = 50 * degree

// The sand has the runner once they're this deep in it.
const quicksand_depth = 600

pub type Fate = arrived | overbalanced | swallowed | blown_away

// How things stood when the run ended. The wave rolls on afterward, but that doesn't count.
pub data Ending { fate: Fate, tick: Int, place: Point, toppled: Int }

pub type Run {
  pub readonly wave: Wave,
  pub readonly devils: List<Devil>,
  pub readonly runner: Runner = Runner {},
  pub readonly tick: Int = 0,
  // The clock runs from the first domino's fall to the ending.
  pub readonly race_ticks: Int = 0,
  // These are the dominoes whose water has been collected.
  pub readonly water: Set<Int> = Set(),
  // These are the dominoes whose camps count as flattened. It's a set, so none can count twice.
  pub readonly flattened: Set<Int> = Set(),
  pub readonly ending: Ending? = none,
  // Such a run begins with figures that an earlier run earned.
  pub readonly is_from_waypoint: Bool = false,
}
  claim @race_ticks >= 0
  claim every index in @water {
    0 <= index < @wave.pieces.size and @wave.course.dominoes[index].has_water
  }
  // No camp is held against the player while its domino stands.
  claim every index in @flattened {
    @wave.toppled.has(index) and @wave.course.dominoes[index].has_camp
  }
  claim if @ending is some(ending) { 0 <= ending.toppled <= @wave.toppled.size }
  claim @ending is not none or will_land_clear(@wave, @runner)

// However a leaper's domino falls, it can't sink far enough to lose them before they're on it. At
// worst it lies flat, and then their feet are `thickness - along` above its pivot.
spec fn will_land_clear(wave: Wave, runner: Runner) -> Bool {
  if runner.flight is some(flight) and flight.jump == :leap {
    0 <= runner.index < wave.pieces.size
      and 0 <= runner.along <= thickness
      and flight.ticks < flight.jump.ticks
      and wave.pieces[runner.index].pose.sunk
          + sinking_per_tick * (flight.jump.ticks - flight.ticks)
        < thickness - runner.along + quicksand_depth
  } else {
    true
  }
}

pub fn Run.new(desert: Desert) -> Run {
  claim result.toppled() == 0 and result.water.size == 0 and result.race_ticks == 0
  claim result.ending is none and result.flattened.size == 0
  claim not result.is_from_waypoint

  Run { wave: Wave(desert.course), devils: desert.devils }
}

// A new run, which begins with everything as it is in this one.
pub fn Run.picked_up(self) -> Run {
  claim identical(result, Run { ..self, is_from_waypoint: true })

  Run { ..self, is_from_waypoint: true }
}

pub fn Run.advance(edit self, controls: Controls) {
  // A domino starts to fall only if a neighbor pushes it, or the runner is standing on it.
  claim every index in @wave.toppled {
    (old @wave.toppled).has(index)
      or is_pushed(@wave.course, @wave.pieces, index)
      or (old @ending is none
        and @runner.index == index
        and @runner.flight is none
        and controls.pace != :back)
  }

  // The wave never waits for the runner, even in the air or after the ending.
  claim every index in 0..@wave.pieces.size {
    not is_pushed(@wave.course, @wave.pieces, index) or @wave.toppled.has(index)
  }

  claim every index in old @wave.toppled {
    keeps_falling(
      @wave.course,
      old @wave.toppled,
      index,
      (old @wave.pieces)[index],
      @wave.pieces[index],
    )
  }

  // Running on a domino always tips it.
  claim if old @ending is none and @runner.flight is none and controls.pace == :forward {
    @wave.toppled.has(@runner.index)
  }

  // Every move is a step that's within a stride, or a leap that's within range.
  claim can_move(old @wave, old @runner, @runner.index)

  // A leap that the player asks for on foot is made, if there's somewhere to land.
  claim if old @ending is none
      and controls.leap
      and old @runner.flight is none
      and leap_target(old @wave, old @runner.index, old @feet().x) is some(other) {
    @runner.index == other and @runner.flight?.jump == :leap
  }

  // The only way from one standing domino to another is a leap to the other branch.
  claim if not (old @wave.toppled).has(old @runner.index)
      and not (old @wave.toppled).has(@runner.index) {
    @runner.index == old @runner.index
      or can_leap(old @wave, old @runner.index, old @feet().x, @runner.index)
  }

  // The count is of the dominoes that have toppled, up to and including the tick of the ending.
  claim @toppled() == if old @ending is none { @wave.toppled.size } else { old @toppled() }
  claim every index in old @wave.toppled { @wave.toppled.has(index) }

  // Only a runner who's riding the last domino down arrives.
  claim if old @ending is none and @ending?.fate == :arrived {
    @runner.index == @wave.course.dominoes.size - 1
      and @runner.flight is none
      and @wave.toppled.has(@runner.index)
  }

  // The sand can't take a runner who's in the air, so a last-moment leap is an escape.
  claim if old @ending is none and @ending?.fate == :swallowed { @runner.flight is none }

  // Nor does a leap ever put them down in quicksand.
  claim if old @ending is none and old @runner.flight?.jump == :leap { @ending?.fate != :swallowed }

  // Water is collected on foot, from a domino that's still nearly upright.
  claim if old @ending is none {
    every index in 0..@wave.pieces.size {
      @water.has(index)
        == ((old @water).has(index)
          or (index == @runner.index
            and @runner.flight is none
            and @wave.course.dominoes[index].has_water
            and @wave.pieces[index].pose.tilt <= 24 * degree))
    }
  }

  // A camp is flattened just when its domino has started to fall, up to and including the tick of
  // the ending.
  claim if old @ending is none {
    every index, domino in @wave.course.dominoes {
      @flattened.has(index) == (domino.has_camp and @wave.toppled.has(index))
    }
  }

  // The clock counts every tick from the first fall.
  claim if old @ending is none { @race_ticks == old @race_ticks + min(@wave.toppled.size, 1) }

  // Once a run has ended, its result never changes.
  claim if old @ending is not none {
    @ending == old @ending
      and @race_ticks == old @race_ticks
      and identical(@water, old @water)
      and identical(@flattened, old @flattened)
  }

  // A run moves on by one tick, in the same desert, and never loses track of where it began.
  claim identical(@wave.course, old @wave.course) and identical(@devils, old @devils)
  claim @is_from_waypoint == old @is_from_waypoint and @tick == old @tick + 1

  @tick += 1
  if @ending is not none {
    @wave.advance(none)
    return
  }

  @runner.advance(@wave, controls)

  // Standing neighbors are out of reach, so this can't have been a step.
  prove if not @wave.toppled.has(old @runner.index) and not @wave.toppled.has(@runner.index) {
    @runner.index == old @runner.index
      or can_leap(@wave, old @runner.index, old @feet().x, @runner.index)
  }

  @wave.advance(@runner.load())
  if @has_begun() { @race_ticks += 1 }
  if @is_at_water() { @water.add(@runner.index) }
  @flattened = fallen_camps(@wave)
  if @fate() is some(fate) {
    @ending = Ending { fate, tick: @tick, place: @feet(), toppled: @wave.toppled.size }
  }
}

fn fallen_camps(wave: Wave) -> Set<Int> {
  Set.of(wave.toppled.keys().filter(index => wave.course.dominoes[index].has_camp))
}

fn Run.is_at_water(self) -> Bool {
  body = @wave.body(@runner.index)
  body.domino.has_water and @runner.flight is none and body.pose.tilt <= last_water_tilt
}

fn Run.fate(self) -> Fate? {
  feet = @feet()
  is_on_foot = @runner.flight is none
  is_on_last = is_on_foot and @runner.index == @wave.course.last()
  if is_on_last and @wave.pieces[@runner.index].pose.tilt >= arrival_tilt { return :arrived }
  if @devils.any(devil => devil.catches(feet, @tick)) { return :blown_away }
  if @runner.wobble >= wobble_limit { return :overbalanced }
  if is_on_foot and feet.z < -quicksand_depth { return :swallowed }
  none
}

pub fn Run.has_begun(self) -> Bool { @wave.toppled.size > 0 }

pub fn Run.feet(self) -> Point { @runner.feet(@wave) }

// This is the count that's shown and saved.
pub fn Run.toppled(self) -> Int {
  claim result == if @ending is some(ending) { ending.toppled } else { @wave.toppled.size }

  // Nobody is credited with more dominoes than there are.
  claim 0 <= result <= @wave.course.dominoes.size by {
    pigeonhole_in_range(@wave.toppled.keys(), index => index, 0, @wave.pieces.size)
  }

  @ending?.toppled else @wave.toppled.size
}

// This is the number of camps that's shown and saved.
pub fn Run.camps_spared(self) -> Int {
  claim result
    == @wave.course.camps().size - @wave.course.camps().count(index => @flattened.has(index))

  // All are spared only if none has been flattened.
  claim (result == @wave.course.camps().size) == (@flattened.size == 0)

  camps = @wave.course.camps()
  prove @flattened.size == 0 or camps.has(@flattened.key_at(0))
  camps.count(index => not @flattened.has(index))
}
