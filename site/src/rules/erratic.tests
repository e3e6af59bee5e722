// Plays wild deserts badly, and holds each push and step up to real geometry.
import random { Rng }
import ./desert { Desert, Recipe }
import ./guide
import ./outline { air_between, outline }
import ./run { Run }
import ./runner { Controls, Pace }

// This is the most that the rules' sines put a distance out by, in millimeters.
const sine_error = 30.0

// Follows the guide, except for frequent leaps and a whim every second or two.
data Player { rng: Rng, ticks_per_leap: Int, whim: Controls = Controls {}, whim_ticks: Int = 0 }

fn Player.controls(edit self, run: Run) -> Controls {
  if @whim_ticks == 0 and @rng.below(200) == 0 {
    @whim = Controls { pace: Pace.all[@rng.below(3)], steer: @rng.between(-1, 1) }
    @whim_ticks = @rng.below(200)
  }

  @whim_ticks = max(@whim_ticks - 1, 0)
  wish = if @whim_ticks > 0 { @whim } else { guide.controls(run, :topple_both) }
  Controls { ..wish, leap: wish.leap or @rng.below(@ticks_per_leap) == 0 }
}

// Returns how many steps were taken onto a domino that had begun to sink.
fn play_erratically(seed: u32) -> Int {
  var run = Run(Desert(Recipe { seed, forks: 2, widest_spacing: 64 }))
  var player = Player { rng: random.new(seed), ticks_per_leap: 1 + 60 * Int(seed % 5) }
  var sinking_steps = 0
  course = copy run.wave.course
  while run.ending is none and run.tick < 6000 {
    (from, pieces, count) = (run.runner.index, copy run.wave.pieces, run.toppled())
    run.advance(player.controls(run))

    to = run.runner.index
    if to != from and run.runner.flight?.jump == :step {
      opening = air_between(outline(course, pieces, from), outline(course, pieces, to))
      expect opening <= 1100.0 + sine_error
      if pieces[to].pose.sunk > 0 { sinking_steps += 1 }
    }

    standing = List.filled_by(
      pieces.size,
      index => course.dominoes[index].has_camp and not run.wave.toppled.has(index),
    )
    expect run.camps_spared() == standing.count(is_standing => is_standing)

    for position in count..run.toppled() {
      expect run.has_cause_to_fall(run.wave.toppled.key_at(position))
    }
  }

  sinking_steps
}

fn Run.has_cause_to_fall(self, index: Int) -> Bool {
  (course, pieces) = (@wave.course, @wave.pieces)
  (@runner.index == index and @runner.flight is none)
    or course.dominoes[index].behind.any(
      before => air_between(outline(course, pieces, before), outline(course, pieces, index))
        <= sine_error
    )
}

test "no step is longer than a stride, and no domino falls untouched" {
  set_time_limit(120s)
  expect List.filled_by(25, seed => play_erratically(u32(seed))).sum() >= 20
}

test "nor do they in any other desert" (seed: u32) { _ = play_erratically(seed) }
