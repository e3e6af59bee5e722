// The state of the game, and the loop that moves it on.
import ./picture/camera { Vector, place }
import ./rules/desert { Desert, Recipe }
import ./rules/guide
import ./rules/run { Run }
import ./rules/weight { ticks_per_second }

const tick_ms = 1000.0 / F64(ticks_per_second)

pub var desert = Desert(Recipe { seed: 0, forks: 3, has_devils: true })
pub var run = Run(@desert)

// This is what the camera looks at. It trails the runner, to smooth out their steps.
pub var focus = Vector {}

task keep_time {
  var last_frame = await Window.next_frame()
  var owed_ms = 0.0
  loop {
    now = await Window.next_frame()

    // A long gap between frames counts as a short one, so a hitch can't lose the run.
    owed_ms += min(now - last_frame, 100.0)
    last_frame = now
    while owed_ms >= tick_ms {
      owed_ms -= tick_ms
      tick()
    }
  }
}

fn tick() {
  @run.advance(guide.controls(@run, :topple_both))
  feet = place(@run.feet())
  @focus += (Vector { x: feet.x + 2.0, y: feet.y * 0.6 } - @focus) * 0.02
}
