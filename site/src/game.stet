// The state of the game, and the loop that moves it on.
import ./input { Control, Input }
import ./level { Level }
import ./picture/camera { Vector, place }
import ./rules/desert { Desert }
import ./rules/run { Run }
import ./rules/score { Goals }
import ./rules/weight { ticks_per_second }

const tick_ms = 1000.0 / F64(ticks_per_second)

// An ending plays out for this long before the result covers it.
const ending_ticks = 170

pub var level = Level.crossing(:first_light)
pub live desert = Desert(@level.recipe())
pub live goals = Goals(@desert.course)

pub var run = Run(@desert)
pub var input = Input()
pub live is_over = @run.ending is some(ending) and @run.tick - ending.tick >= ending_ticks

// This is what the camera looks at. It trails the runner, to smooth out their steps.
pub var focus = Vector {}

pub fn start(chosen: Level) {
  @level = chosen
  @run = Run(@desert)
  @input = Input()
  @focus = Vector {}
}

pub fn restart() { start(@level) }

pub fn press(source: Str, control: Control) { @input.press(source, control) }

pub fn release(source: Str) { @input.release(source) }

task keep_time {
  var last_frame = await Window.next_frame()
  var owed_ms = 0.0
  loop {
    now = await Window.next_frame()

    // A long gap between frames counts as a short one, so a hitch can't lose the run.
    owed_ms += min(now - last_frame, 100.0)
    last_frame = now
    while owed_ms >= tick_ms {
      owed_ms -= tick_ms
      tick()
    }
  }
}

fn tick() {
  @run.advance(@input.take_controls())
  feet = place(@run.ending?.place else @run.feet())
  @focus += (Vector { x: feet.x + 2.0, y: feet.y * 0.6 } - @focus) * 0.02
}
