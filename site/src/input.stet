// What the player is holding down, whether with keys or with fingers on the pads.
import ./rules/runner { Controls }

pub type Control = back | forward | far | near | leap

// A source is a key's code or a pointer's id.
data Press { source: Text, control: Control }

pub type Input {
  presses: List<Press> = [],
  wants_leap: Bool = false,
  // A key that was already down is known only by its repeats. Without them it has to be pressed
  // again.
  pub readonly hears_repeats: Bool,
}

pub fn Input.new(hears_repeats: Bool = true) -> Input { Input { hears_repeats } }

// These go by where a key is, so that WASD works on any layout.
pub table control_for(code: Str) -> Control? {
  "ArrowLeft" or "KeyA"  => :back
  "ArrowRight" or "KeyD" => :forward
  "ArrowUp" or "KeyW"    => :far
  "ArrowDown" or "KeyS"  => :near
  "Space"                => :leap
  else                   => none
}

pub fn Input.press(edit self, source: Str, control: Control, is_paused: Bool = false) {
  // Nothing that's pressed during a pause asks for a leap.
  claim if is_paused { @wants_leap == old @wants_leap }

  // A key that's held is reported again and again.
  if @presses.any(press => press.source == source) { return }
  @presses.push(Press { source, control })
  if control == :leap and not is_paused { @wants_leap = true }
}

pub fn Input.release(edit self, source: Str) { @presses.retain(press => press.source != source) }

pub fn Input.release_pads(edit self) {
  @presses.retain(press => control_for(press.source) is not none)
}

// Whether anything is held for running, hanging back or steering.
pub fn Input.is_moving(self) -> Bool { @presses.any(press => press.control != :leap) }

pub fn Input.is_held(self, control: Control) -> Bool {
  @presses.any(press => press.control == control)
}

// The controls for the next tick. Of two opposite ones, the later press wins.
pub fn Input.take_controls(edit self) -> Controls {
  var controls = Controls { leap: replace(edit @wants_leap, false) }
  for press in @presses {
    match press.control {
      :back => controls.pace = :back
      :forward => controls.pace = :forward
      :far => controls.steer = 1
      :near => controls.steer = -1
      :leap => {}
    }
  }

  controls
}
