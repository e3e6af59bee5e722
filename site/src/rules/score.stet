// What a finished run is worth.
import json { Json }
import ./course { Course }
import ./run { Run }
import ./weight { ticks_per_second }

// This is in millimeters a second. A wave that nobody hurries is much slower.
const par_speed = 6600

pub const most_stars = 4

// Time is kept in the tenths of a second that are shown, so a star always agrees with the clock.
pub data Score {
  tenths: Int,
  water: Int,
  toppled: Int,
  // These are the camps that were spared. A record from before there were any has none.
  camps: Int = 0,
  // Whether a single run won every star. A record's figures can't tell, since they come from many.
  is_flawless: Bool = false,
}

pub Score is Json

pub fn Score.of(run: Run) -> Score? {
  claim (result is not none) == (run.ending?.fate == :arrived)
  claim if result is some(score) {
    score.toppled == run.ending?.toppled
      and score.water == run.water.size
      and score.camps == run.camps_spared()
      and 12 * score.tenths <= run.race_ticks < 12 * (score.tenths + 1)
  }

  claim if result is some(score) { score.is_sound() }

  // A run is flawless just when it began at the start, flattened no camp, collected all the water
  // and made par.
  spec course = run.wave.course
  claim if result is some(score) {
    score.is_flawless
      == (not run.is_from_waypoint
        and run.flattened.size == 0
        and run.water.size >= course.dominoes.count(domino => domino.has_water)
        and score.tenths <= 10 * Goals(course).par_seconds)
  }

  if run.ending?.fate != :arrived { return none }
  score = Score {
    tenths: tenths(run.race_ticks),
    water: run.water.size,
    toppled: run.toppled(),
    camps: run.camps_spared(),
  }

  has_every_star = Goals(run.wave.course).stars(score) == most_stars
  Score { ..score, is_flawless: has_every_star and not run.is_from_waypoint }
}

// No run earns a negative figure, but a damaged record may have one.
pub fn Score.is_sound(self) -> Bool {
  @tenths >= 0 and @water >= 0 and @toppled >= 0 and @camps >= 0
}

pub fn tenths(ticks: Int) -> Int { ticks * 10 / ticks_per_second }

pub fn seconds_text(count: Int) -> Text { "{count / 10}.{count % 10} s" }

// The best of each figure, which needn't all come from one run.
pub fn Score.best_with(self, other: Score) -> Score {
  // No figure gets worse, and each is one that a run really earned.
  claim result.tenths <= min(@tenths, other.tenths) and [@tenths, other.tenths].has(result.tenths)
  claim result.water >= max(@water, other.water) and [@water, other.water].has(result.water)
  claim result.toppled >= max(@toppled, other.toppled)
    and [@toppled, other.toppled].has(result.toppled)
  claim result.camps >= max(@camps, other.camps) and [@camps, other.camps].has(result.camps)

  // Flawless is never lost, and isn't made from the best of two runs that weren't.
  claim result.is_flawless == (@is_flawless or other.is_flawless)

  Score {
    tenths: min(@tenths, other.tenths),
    water: max(@water, other.water),
    toppled: max(@toppled, other.toppled),
    camps: max(@camps, other.camps),
    is_flawless: @is_flawless or other.is_flawless,
  }
}

pub data Goals { par_seconds: Int, water: Int, camps: Int }

pub fn Goals.new(course: Course) -> Goals {
  Goals {
    par_seconds: course.length().ceil_div(par_speed),
    water: course.dominoes.count(domino => domino.has_water),
    camps: course.camps().size,
  }
}

pub fn Goals.is_within_par(self, score: Score) -> Bool { score.tenths <= @par_seconds * 10 }

pub fn Goals.has_all_water(self, score: Score) -> Bool { score.water >= @water }

pub fn Goals.has_all_camps(self, score: Score) -> Bool { score.camps >= @camps }

// There's one star for arriving, and one each for the water, the time and the camps.
pub fn Goals.stars(self, score: Score) -> Int {
  1 + [@has_all_water(score), @is_within_par(score), @has_all_camps(score)].count(is_met => is_met)
}

pub proof fn no_star_is_ever_lost(goals: Goals, best: Score, latest: Score) {
  require 0 <= goals.par_seconds <= 3600
  claim goals.stars(best.best_with(latest)) >= max(goals.stars(best), goals.stars(latest))

  // Nor is one traded for another.
  spec merged = best.best_with(latest)
  claim goals.has_all_water(merged) == (goals.has_all_water(best) or goals.has_all_water(latest))
  claim goals.is_within_par(merged) == (goals.is_within_par(best) or goals.is_within_par(latest))
  claim goals.has_all_camps(merged) == (goals.has_all_camps(best) or goals.has_all_camps(latest))
}
