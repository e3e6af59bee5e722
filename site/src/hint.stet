// The line of advice that's shown during a run.
import ./rules/contact { is_aimed_at }
import ./rules/journey { Journey }
import ./rules/outlook {
  camp_lane, is_dead_end, is_water_across, next_devil, next_fork, next_where, water_across,
}
import ./rules/run { Run }
import ./rules/runner { leap_memory, wobble_limit }
import ./rules/wave { Wave, last_steering_tilt }

// Past this, the runner is told to ease off, while there's still time to react.
const worrying_wobble = wobble_limit * 6 / 10

// A devil is announced from this many millimeters before its track.
const devil_warning_distance = 24_000

pub table Hint        | words: Str                                     | is_urgent: Bool {
  begin               | "Hold → to tip the first domino, and run with the wave." | false
  go_on               | "Hold → to go on."                             | false
  new_wave            | "Hold → to start a new wave from here."        | false
  new_wave_risks_camp | "A new wave here would flatten the camp. Leap back!" | false
  new_wave_costs_camp | "A new wave here will flatten the camp. Hold → to go on." | false
  far_camp            | "Camp on the far branch! Keep up, and hold ↓ to steer clear." | false
  near_camp           | "Camp on the near branch! Keep up, and hold ↑ to steer clear." | false
  too_late            | "Too late to steer clear."                     | false
  water               | "Leap for the water when the ring reaches it." | false
  break_ahead         | "The wave stops at the red domino. Get ready to leap." | false
  devil               | "Dust devil! Hurry past, or hold ← to stall until it crosses." | false
  stranded            | "The wave stops here, and the other branch is out of reach." | false
  leap                | "Leap! Press Space."                           | true
  ease_off            | "Let go of → to get your balance!"             | true
  climb               | "You’re sinking! Hold → to climb the wave."    | true
}

pub fn current_hint(journey: Journey) -> Hint? {
  if journey.is_waiting { Hint.go_on } else { hint_for(journey.run) }
}

// The most pressing comes first.
fn hint_for(run: Run) -> Hint? {
  spec is_at_dead_end = run.ending is none and is_dead_end(run.wave, run.runner.index)
  spec has_ring = run.runner.leap_target(run.wave) is not none

  // Space is asked for only if there's somewhere to land, and the press would last until touchdown.
  claim if result == :leap {
    has_ring
      and if run.runner.flight is some(flight) { flight.jump.ticks - flight.ticks < leap_memory }
  }

  // On a dead end, a runner is always told of the way out, and never to climb.
  claim if is_at_dead_end and has_ring and run.runner.flight?.jump != :leap { result == :leap }
  claim if is_at_dead_end { result != :climb }

  // Nobody is sent after water that isn't there, and it's only left unsaid for another hint.
  spec has_water_across = any other in 0..run.wave.pieces.size { is_water_across(run, other) }
  claim if result == :water { has_water_across }
  claim if run.ending is none and has_water_across { result is not none }

  // Nobody is simply told to start a wave that would flatten a camp.
  spec is_by_a_camp = any camp, domino in run.wave.course.dominoes {
    domino.has_camp
      and not run.wave.toppled.has(camp)
      and (camp == run.runner.index or domino.behind.has(run.runner.index))
  }

  claim if is_by_a_camp { result != :new_wave }

  // That warning comes only there, and says to leap back just when there's somewhere to land.
  claim if result == :new_wave_risks_camp { is_by_a_camp and has_ring }
  claim if result == :new_wave_costs_camp { is_by_a_camp and not has_ring }

  if run.ending is not none { return none }
  dead_end = next_dead_end(run)
  if rescue_hint(run, dead_end) is some(hint) { return hint }
  if not run.has_begun() { return :begin }
  if approach_hint(run, dead_end) is some(hint) { return hint }
  if is_becalmed(run) { return new_wave_hint(run) }
  if water_across(run) is not none { return :water }
  if is_a_camp_doomed(run.wave) { return :too_late }
  none
}

// For a runner who's about to lose the run where they are.
fn rescue_hint(run: Run, dead_end: Int?) -> Hint? {
  runner = run.runner
  is_on_dead_end = dead_end == runner.index
  if is_on_dead_end and runner.would_leap(run.wave) { return :leap }
  if runner.wobble > worrying_wobble and runner.pace == :forward { return :ease_off }
  if is_on_dead_end {
    return if runner.flight is none { :stranded } else { :break_ahead }
  }

  if run.wave.pieces[runner.index].pose.sunk > 0 { return :climb }
  none
}

// For a runner who's coming up to a dead end, a devil, or a fork that can still be steered.
fn approach_hint(run: Run, dead_end: Int?) -> Hint? {
  if dead_end is not none { return :break_ahead }
  if next_devil(run, devil_warning_distance) is not none { return :devil }
  fork = try next_fork(run)
  if run.wave.pieces[fork].pose.tilt >= last_steering_tilt { return none }
  if camp_lane(run.wave, fork) == :far { :far_camp } else { :near_camp }
}

// A new wave only risks a camp if the runner could leap back instead.
fn new_wave_hint(run: Run) -> Hint {
  if not is_by_camp(run.wave, run.runner.index) { return :new_wave }
  if run.runner.leap_target(run.wave) is none { :new_wave_costs_camp } else { :new_wave_risks_camp }
}

// Whether the runner is on a standing domino that no wave is about to reach.
fn is_becalmed(run: Run) -> Bool {
  (wave, index) = (run.wave, run.runner.index)
  not wave.toppled.has(index)
    and wave.course.dominoes[index].behind.all(
      before => not wave.toppled.has(before) or wave.pieces[before].pose.sunk > 0
    )
}

// The dead end that the runner is on, or is within two dominoes of.
fn next_dead_end(run: Run) -> Int? { next_where(run, index => is_dead_end(run.wave, index)) }

// Whether this is a standing camp's domino, or the one before it.
fn is_by_camp(wave: Wave, index: Int) -> Bool {
  wave.course.camps().any(
    camp => wave.has_standing_camp(camp)
      and (camp == index or wave.course.dominoes[camp].behind.has(index))
  )
}

// Whether any fork of the course is past steering, and is set to topple a standing camp's branch.
fn is_a_camp_doomed(wave: Wave) -> Bool {
  wave.course.camps().any(
    camp => wave.has_standing_camp(camp)
      and wave.course.dominoes[camp].behind.any(head => is_set_to_topple(wave, head))
  )
}

fn is_set_to_topple(wave: Wave, head: Int) -> Bool {
  wave.course.dominoes[head].behind.any(
    fork => wave.pieces[fork].pose.tilt >= last_steering_tilt
      and is_aimed_at(wave.body(fork), wave.body(head))
  )
}
