// What each tick of a run promises, under the headings that README.md has for what's proved.
// `Run.advance` claims every one, of the run as it was `before` the tick and as it is `after`.
import ./angle { degree }
import ./footing { can_leap, leap_target }
import ./run { Run }
import ./runner { Controls, can_move }
import ./wave { is_pushed, keeps_falling }

// The wave

// The runner tips a domino only while they stand on it, and not while hanging back.
pub spec fn only_a_push_or_the_runner_topples(before: Run, after: Run, controls: Controls) -> Bool {
  every index in after.wave.toppled {
    before.wave.toppled.has(index)
      or is_pushed(after.wave.course, after.wave.pieces, index)
      or (before.ending is none
        and after.runner.index == index
        and after.runner.flight is none
        and controls.pace != :back)
  }
}

// The wave never waits for the runner, even in the air or after the ending.
pub spec fn a_push_always_topples(after: Run) -> Bool {
  every index in 0..after.wave.pieces.size {
    not is_pushed(after.wave.course, after.wave.pieces, index) or after.wave.toppled.has(index)
  }
}

pub spec fn running_always_topples(before: Run, after: Run, controls: Controls) -> Bool {
  if before.ending is none and after.runner.flight is none and controls.pace == :forward {
    after.wave.toppled.has(after.runner.index)
  }
}

pub spec fn the_toppled_stay_toppled(before: Run, after: Run) -> Bool {
  every index in before.wave.toppled { after.wave.toppled.has(index) }
}

// The count is of the dominoes that have toppled, up to and including the tick of the ending.
pub spec fn each_domino_counts_once(before: Run, after: Run) -> Bool {
  after.toppled() == if before.ending is none { after.wave.toppled.size } else { before.toppled() }
}

pub spec fn the_falling_keep_falling(before: Run, after: Run) -> Bool {
  every index in before.wave.toppled {
    keeps_falling(
      after.wave.course,
      before.wave.toppled,
      index,
      before.wave.pieces[index],
      after.wave.pieces[index],
    )
  }
}

// The runner

// A step is within a stride, and a leap is within range.
pub spec fn every_move_is_a_step_or_a_leap(before: Run, after: Run) -> Bool {
  can_move(before.wave, before.runner, after.runner.index)
}

// The only way from one standing domino to another is a leap to the other branch.
pub spec fn standing_dominoes_are_too_far_apart(before: Run, after: Run) -> Bool {
  (from, to) = (before.runner.index, after.runner.index)
  if not before.wave.toppled.has(from) and not before.wave.toppled.has(to) {
    to == from or can_leap(before.wave, from, before.feet().x, to)
  }
}

// That's for a runner on foot, with somewhere to land.
pub spec fn a_leap_is_made_when_asked(before: Run, after: Run, controls: Controls) -> Bool {
  if before.ending is none
      and controls.leap
      and before.runner.flight is none
      and leap_target(before.wave, before.runner.index, before.feet().x) is some(other) {
    after.runner.index == other and after.runner.flight?.jump == :leap
  }
}

pub spec fn no_leap_lands_in_quicksand(before: Run, after: Run) -> Bool {
  if before.ending is none and before.runner.flight?.jump == :leap {
    after.ending?.fate != :swallowed
  }
}

// Scores and records

pub spec fn arrival_is_on_the_last_domino(before: Run, after: Run) -> Bool {
  if before.ending is none and after.ending?.fate == :arrived {
    after.runner.index == after.wave.course.dominoes.size - 1
      and after.runner.flight is none
      and after.wave.toppled.has(after.runner.index)
  }
}

// So a last-moment leap is an escape.
pub spec fn nobody_is_swallowed_in_the_air(before: Run, after: Run) -> Bool {
  if before.ending is none and after.ending?.fate == :swallowed { after.runner.flight is none }
}

// It's collected on foot, from a domino that's still nearly upright.
pub spec fn water_is_collected_at_the_crest(before: Run, after: Run) -> Bool {
  if before.ending is none {
    every index in 0..after.wave.pieces.size {
      after.water.has(index)
        == (before.water.has(index)
          or (index == after.runner.index
            and after.runner.flight is none
            and after.wave.course.dominoes[index].has_water
            and after.wave.pieces[index].pose.tilt <= 24 * degree))
    }
  }
}

// That's up to and including the tick of the ending.
pub spec fn a_camp_falls_with_its_domino(before: Run, after: Run) -> Bool {
  if before.ending is none {
    every index, domino in after.wave.course.dominoes {
      after.flattened.has(index) == (domino.has_camp and after.wave.toppled.has(index))
    }
  }
}

pub spec fn the_clock_runs_from_the_first_fall(before: Run, after: Run) -> Bool {
  if before.ending is none {
    after.race_ticks == before.race_ticks + min(after.wave.toppled.size, 1)
  }
}

pub spec fn a_result_never_changes(before: Run, after: Run) -> Bool {
  if before.ending is not none {
    after.ending == before.ending
      and after.race_ticks == before.race_ticks
      and identical(after.water, before.water)
      and identical(after.flattened, before.flattened)
  }
}
