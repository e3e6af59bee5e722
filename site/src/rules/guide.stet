// A runner who knows the way. It plays behind the menu, and shows in the tests that deserts can be
// crossed. It has the same controls as a player.
import ./devil { Devil, radius }
import ./domino { Lane }
import ./outlook { camp_lane, is_dead_end, next_devil, next_fork, water_across }
import ./run { Run }
import ./runner { Controls, Pace, wobble_limit }
import ./wave { Steer, Wave }

// About how far a runner who's hurrying the wave goes in a tick.
const hurrying_speed = 60

// What to do at a fork. The side branch has the water, and may be broken.
pub type Tactic = steer_to_sure_branch | steer_to_side_branch | topple_both | spare_camps

pub fn controls(run: Run, tactic: Tactic) -> Controls {
  is_stalling = run.runner.flight is none and is_dead_end(run.wave, run.runner.index)
  is_level_with_water = tactic == :spare_camps
    and water_across(run) is some(water)
    and run.runner.leap_target(run.wave) == water
  Controls { pace: pace(run), steer: steer(run, tactic), leap: is_stalling or is_level_with_water }
}

fn pace(run: Run) -> Pace {
  if next_devil(run, 13_000) is some(devil) and is_on_course_for(run, devil) { return :back }

  // The middle of a step is the cheapest time to get one's balance back.
  is_resting = run.runner.flight is not none or run.runner.wobble > wobble_limit * 3 / 4
  if is_resting { :still } else { :forward }
}

// Whether a runner who hurried from here would be in the devil's path as it passes.
fn is_on_course_for(run: Run, devil: Devil) -> Bool {
  distance = devil.x - run.feet().x
  margin = 14 + distance / 400
  enters = run.tick + (distance - radius) / hurrying_speed - margin
  leaves = run.tick + (distance + radius) / hurrying_speed + margin
  for tick in enters..=leaves by 4 {
    if (devil.y_at(tick) - devil.y).abs() < radius { return true }
  }

  false
}

fn steer(run: Run, tactic: Tactic) -> Steer {
  fork = next_fork(run) else return 0
  toward_sure = if sure_lane(run.wave, fork) == :far { 1 } else { -1 }
  match tactic {
    :steer_to_sure_branch => toward_sure
    :steer_to_side_branch => -toward_sure
    // Leaning in the air chooses a branch without turning the fork.
    :topple_both => if run.runner.flight is none { 0 } else { -toward_sure }
    :spare_camps => if camp_lane(run.wave, fork) == :far { -1 } else { 1 }
  }
}

// The branch of a fork that's sure to carry the wave.
fn sure_lane(wave: Wave, fork: Int) -> Lane {
  head = wave.course.route.first_where(index => index > fork) else panic("a fork ends the route")
  wave.course.dominoes[head].lane
}

// Plays a run to its end, or for five minutes.
pub fn play(edit run: Run, tactic: Tactic) {
  last_tick = run.tick + 36_000
  while run.ending is none and run.tick < last_tick { run.advance(controls(run, tactic)) }
}
