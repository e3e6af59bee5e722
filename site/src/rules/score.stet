// What a finished run is worth.
import json { Json }
import ./course { Course }
import ./run { Run }
import ./weight { ticks_per_second }

// This is in millimeters a second. A wave that nobody hurries is much slower.
const par_speed = 6600

// Time is kept in the tenths of a second that are shown, so a star always agrees with the clock.
pub data Score { tenths: Int, water: Int, toppled: Int }
pub Score is Json

pub fn Score.of(run: Run) -> Score? {
  claim (result is not none) == (run.ending?.fate == :arrived)
  claim if result is some(score) {
    score.toppled == run.ending?.toppled
      and score.water == run.water.size
      and 12 * score.tenths <= run.race_ticks < 12 * (score.tenths + 1)
  }

  if run.ending?.fate != :arrived { return none }
  Score { tenths: tenths(run.race_ticks), water: run.water.size, toppled: run.toppled() }
}

pub fn tenths(ticks: Int) -> Int { ticks * 10 / ticks_per_second }

// The best of each figure, which needn't all come from one run.
pub fn Score.best_with(self, other: Score) -> Score {
  // No figure gets worse, and each is one that a run really earned.
  claim result.tenths <= min(@tenths, other.tenths) and [@tenths, other.tenths].has(result.tenths)
  claim result.water >= max(@water, other.water) and [@water, other.water].has(result.water)
  claim result.toppled >= max(@toppled, other.toppled)
    and [@toppled, other.toppled].has(result.toppled)

  Score {
    tenths: min(@tenths, other.tenths),
    water: max(@water, other.water),
    toppled: max(@toppled, other.toppled),
  }
}

pub data Goals { par_seconds: Int, water: Int, camps: Int }

pub fn Goals.new(course: Course) -> Goals {
  Goals {
    par_seconds: course.length().ceil_div(par_speed),
    water: course.dominoes.count(domino => domino.has_water),
    camps: course.camps().size,
  }
}

pub fn Goals.is_within_par(self, score: Score) -> Bool { score.tenths <= @par_seconds * 10 }

pub fn Goals.has_all_water(self, score: Score) -> Bool { score.water >= @water }

// There's one star for arriving, one for the water and one for the time.
pub fn Goals.stars(self, score: Score) -> Int {
  1 + [@has_all_water(score), @is_within_par(score)].count(is_met => is_met)
}

pub proof fn no_star_is_ever_lost(goals: Goals, best: Score, latest: Score) {
  require 0 <= goals.par_seconds <= 3600
  claim goals.stars(best.best_with(latest)) >= max(goals.stars(best), goals.stars(latest))
}
