// The state of the game, and the loop that moves it on.
import router
import ./cue { Tally, cues }
import ./input { Input, Press, Source }
import ./level { Level, Seed }
import ./picture/camera { Vector, followed, running_lead, settled }
import ./records
import ./rules/desert
import ./rules/guide
import ./rules/journey { Journey }
import ./rules/score { Goals, Score }
import ./rules/weight { ticks_per_second }
import ./sound

const tick_ms = 1000.0 / F64(ticks_per_second)

// An ending plays out for this long before the result covers it.
const ending_ticks = 170

// Behind the menu, the guide does the running.
pub type Screen = menu | playing | paused

pub var screen = if linked_level() is none { Screen.menu } else { Screen.playing }
pub var level = linked_level() else Level.crossing(:ember_mile)
pub live desert = @level.desert()
pub live goals = Goals(@desert.course)

pub var journey = Journey(@desert)
pub live run = @journey.run
pub var input = Input()
pub live is_over = @run.ending is some(ending) and @run.tick - ending.tick >= ending_ticks

// This is what the camera looks at. It trails the runner, to smooth out their steps.
pub var focus = Vector {}

var prefers_stillness = Window.matches_media("(prefers-reduced-motion: reduce)")

// A wild desert has an address of its own, to send to a friend.
fn linked_level() -> Level? {
  number = try (try router.query("seed")).to_int()
  Level.wild(try Seed.of(number))
}

pub fn start(chosen: Level) {
  @level = chosen
  @screen = :playing
  sound.wake()
  if chosen is :wild(seed) { router.replace("?seed={seed}") } else { router.replace("/") }
  stand_dominoes_up()
}

pub fn show_menu() {
  @screen = :menu
  router.replace("/")
  stand_dominoes_up()
}

fn stand_dominoes_up() {
  @journey = Journey(@desert)
  @input = Input()
  @focus = Vector {}
}

pub fn restart() { start(@level) }

pub fn go_back() {
  @journey.go_back()
  @input = Input.ignoring_held_keys()
  @focus = settled(@run.feet(), running_lead)
}

pub fn pause() {
  if @screen == :playing and @run.ending is none { @screen = :paused }

  // The card hears the keys, but a pad that's let go behind it may never be reported.
  @input.release_pads()
}

pub fn resume() {
  @screen = :playing
  if @input.is_moving() { @journey.go_on() }
}

task pause_when_away {
  loop {
    await Window.wait_for(["blur", "visibilitychange"])
    pause()

    // A key that's let go in another window is never reported.
    @input = Input.ignoring_held_keys()
  }
}

pub fn press(pressed: Press) {
  if @screen == :paused {
    if @input.hold(pressed) { sound.wake() }
  } else if @input.press(pressed) {
    sound.wake()
    @journey.go_on()
  }
}

pub fn release(source: Source) { @input.release(source) }

task keep_time {
  run while @screen != :paused

  var last_frame = await Window.next_frame()
  var owed_ms = 0.0
  loop {
    now = await Window.next_frame()

    // A long gap between frames counts as a short one, so a hitch can't lose the run.
    owed_ms += min(now - last_frame, 100.0)
    last_frame = now
    while owed_ms >= tick_ms {
      owed_ms -= tick_ms
      tick()
    }
  }
}

fn tick() {
  if @screen != :menu { play() } else if not @prefers_stillness { demonstrate() }
  follow_runner()
}

// The camera slides back from the oasis, to make room for the result.
fn follow_runner() {
  lead = if @run.ending?.fate == :arrived and @screen == :playing { -3.0 } else { running_lead }
  @focus = followed(@focus, @run.place(), lead)
}

fn demonstrate() {
  @journey.advance(guide.controls(@run, :topple_both))
  if @run.ending is some(ending) and @run.tick > ending.tick + 3 * ending_ticks {
    stand_dominoes_up()
  }
}

fn play() {
  before = Tally(@run)
  @journey.advance(@input.take_controls())
  for heard in cues(before, @run) { sound.play(heard) }

  if @run.ending?.tick == @run.tick and Score.of(@run) is some(earned) {
    records.save(@level, earned)
  }
}
