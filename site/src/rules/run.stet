// One attempt at a desert, from the first domino to the oasis or the sand.
import ./angle { degree }
import ./desert { Desert }
import ./devil { Devil }
import ./domino { thickness }
import ./footing { Point, can_leap }
import ./promises
import ./runner { Controls, Runner, wobble_limit }
import ./wave { Wave, sinking_per_tick }

// Water hangs just above a standing domino, so it's out of reach once that leans further than this.
pub const last_water_tilt = 24 * degree

// The last domino delivers the runner to the oasis when it leans this far.
const arrival_tilt = 50 * degree

// The sand has the runner once they're this deep in it.
const quicksand_depth = 600

pub type Fate = arrived | overbalanced | swallowed | blown_away

// How things stood when the run ended. The wave rolls on afterward, but that doesn't count.
pub data Ending { fate: Fate, tick: Int, place: Point, toppled: Int }

pub type Run {
  pub readonly wave: Wave,
  pub readonly devils: List<Devil>,
  pub readonly runner: Runner = Runner {},
  pub readonly tick: Int = 0,
  // The clock runs from the first domino's fall to the ending.
  pub readonly race_ticks: Int = 0,
  // These are the dominoes whose water has been collected.
  pub readonly water: Set<Int> = Set(),
  // These are the dominoes whose camps count as flattened. It's a set, so none can count twice.
  pub readonly flattened: Set<Int> = Set(),
  pub readonly ending: Ending? = none,
  // Such a run begins with figures that an earlier run earned.
  pub readonly is_from_waypoint: Bool = false,
}
  claim @race_ticks >= 0
  claim every index in @water {
    0 <= index < @wave.pieces.size and @wave.course.dominoes[index].has_water
  }
  // No camp is held against the player while its domino stands.
  claim every index in @flattened {
    @wave.toppled.has(index) and @wave.course.dominoes[index].has_camp
  }
  claim if @ending is some(ending) { 0 <= ending.toppled <= @wave.toppled.size }
  claim @ending is not none or will_land_clear(@wave, @runner)

// However a leaper's domino falls, it can't sink far enough to lose them before they're on it. At
// worst it lies flat, and then their feet are `thickness - along` above its pivot.
spec fn will_land_clear(wave: Wave, runner: Runner) -> Bool {
  if runner.flight is some(flight) and flight.jump == :leap {
    0 <= runner.index < wave.pieces.size
      and 0 <= runner.along <= thickness
      and flight.ticks < flight.jump.ticks
      and wave.pieces[runner.index].pose.sunk
          + sinking_per_tick * (flight.jump.ticks - flight.ticks)
        < thickness - runner.along + quicksand_depth
  } else {
    true
  }
}

pub fn Run.new(desert: Desert) -> Run {
  claim result.toppled() == 0 and result.water.size == 0 and result.race_ticks == 0
  claim result.ending is none and result.flattened.size == 0
  claim not result.is_from_waypoint

  Run { wave: Wave(desert.course), devils: desert.devils }
}

// A new run, which begins with everything as it is in this one.
pub fn Run.picked_up(self) -> Run {
  claim identical(result, Run { ..self, is_from_waypoint: true })

  Run { ..self, is_from_waypoint: true }
}

pub fn Run.advance(edit self, controls: Controls) {
  // The wave
  claim promises.only_a_push_or_the_runner_topples(old self, self, controls)
  claim promises.a_push_always_topples(self)
  claim promises.running_always_topples(old self, self, controls)
  claim promises.the_toppled_stay_toppled(old self, self)
  claim promises.each_domino_counts_once(old self, self)
  claim promises.the_falling_keep_falling(old self, self)

  // The runner
  claim promises.every_move_is_a_step_or_a_leap(old self, self)
  claim promises.standing_dominoes_are_too_far_apart(old self, self)
  claim promises.a_leap_is_made_when_asked(old self, self, controls)
  claim promises.no_leap_lands_in_quicksand(old self, self)

  // Scores and records
  claim promises.arrival_is_on_the_last_domino(old self, self)
  claim promises.nobody_is_swallowed_in_the_air(old self, self)
  claim promises.water_is_collected_at_the_crest(old self, self)
  claim promises.a_camp_falls_with_its_domino(old self, self)
  claim promises.the_clock_runs_from_the_first_fall(old self, self)
  claim promises.a_result_never_changes(old self, self)

  // A run moves on by one tick, in the same desert, and never loses track of where it began.
  claim identical(@wave.course, old @wave.course) and identical(@devils, old @devils)
  claim @is_from_waypoint == old @is_from_waypoint and @tick == old @tick + 1

  @tick += 1
  if @ending is not none {
    @wave.advance(none)
    return
  }

  @runner.advance(@wave, controls)

  // Standing neighbors are out of reach, so this can't have been a step.
  prove if not @wave.toppled.has(old @runner.index) and not @wave.toppled.has(@runner.index) {
    @runner.index == old @runner.index
      or can_leap(@wave, old @runner.index, old @feet().x, @runner.index)
  }

  @wave.advance(@runner.load())
  if @has_begun() { @race_ticks += 1 }
  if @is_at_water() { @water.add(@runner.index) }
  @flattened = fallen_camps(@wave)
  if @fate() is some(fate) {
    @ending = Ending { fate, tick: @tick, place: @feet(), toppled: @wave.toppled.size }
  }
}

fn fallen_camps(wave: Wave) -> Set<Int> {
  Set.of(wave.toppled.keys().filter(index => wave.course.dominoes[index].has_camp))
}

fn Run.is_at_water(self) -> Bool {
  body = @wave.body(@runner.index)
  body.domino.has_water and @runner.flight is none and body.pose.tilt <= last_water_tilt
}

fn Run.fate(self) -> Fate? {
  feet = @feet()
  is_on_foot = @runner.flight is none
  is_on_last = is_on_foot and @runner.index == @wave.course.last()
  if is_on_last and @wave.pieces[@runner.index].pose.tilt >= arrival_tilt { return :arrived }
  if @devils.any(devil => devil.catches(feet, @tick)) { return :blown_away }
  if @runner.wobble >= wobble_limit { return :overbalanced }
  if is_on_foot and feet.z < -quicksand_depth { return :swallowed }
  none
}

pub fn Run.has_begun(self) -> Bool { @wave.toppled.size > 0 }

pub fn Run.feet(self) -> Point { @runner.feet(@wave) }

// Where the runner is, or was when the run ended.
pub fn Run.place(self) -> Point { @ending?.place else @feet() }

// This is the count that's shown and saved.
pub fn Run.toppled(self) -> Int {
  claim result == if @ending is some(ending) { ending.toppled } else { @wave.toppled.size }

  // Nobody is credited with more dominoes than there are.
  claim 0 <= result <= @wave.course.dominoes.size by {
    pigeonhole_in_range(@wave.toppled.keys(), index => index, 0, @wave.pieces.size)
  }

  @ending?.toppled else @wave.toppled.size
}

// This is the number of camps that's shown and saved.
pub fn Run.camps_spared(self) -> Int {
  claim result
    == @wave.course.camps().size - @wave.course.camps().count(index => @flattened.has(index))

  // All are spared only if none has been flattened.
  claim (result == @wave.course.camps().size) == (@flattened.size == 0)

  camps = @wave.course.camps()
  prove @flattened.size == 0 or camps.has(@flattened.key_at(0))
  camps.count(index => not @flattened.has(index))
}
