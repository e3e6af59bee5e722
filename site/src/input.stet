// What the player is holding down, whether with keys or with fingers on the pads.
import ./rules/runner { Controls }

pub type Control = back | forward | far | near | leap

pub type Source = key(code: Text) | pad(pointer: Int)

data Press { source: Source, control: Control }

pub type Input {
  presses: List<Press> = [],
  wants_leap: Bool = false,
  // A key that was already down is known only by its repeats. Without them it has to be pressed
  // again.
  pub readonly hears_repeats: Bool,
}

pub fn Input.new(hears_repeats: Bool = true) -> Input { Input { hears_repeats } }

pub fn Input.press(edit self, source: Source, control: Control, is_paused: Bool = false) {
  // Nothing that's pressed during a pause asks for a leap.
  claim if is_paused { @wants_leap == old @wants_leap }

  // A key that's held is reported again and again.
  if @presses.any(press => press.source == source) { return }
  @presses.push(Press { source, control })
  if control == :leap and not is_paused { @wants_leap = true }
}

pub fn Input.release(edit self, source: Source) { @presses.retain(press => press.source != source) }

pub fn Input.release_pads(edit self) { @presses.retain(press => press.source is :key(_)) }

// Whether anything is held for running, hanging back or steering.
pub fn Input.is_moving(self) -> Bool { @presses.any(press => press.control != :leap) }

pub fn Input.is_held(self, control: Control) -> Bool {
  @presses.any(press => press.control == control)
}

// The controls for the next tick. Of two opposite ones, the later press wins.
pub fn Input.take_controls(edit self) -> Controls {
  var controls = Controls { leap: replace(edit @wants_leap, false) }
  for press in @presses {
    match press.control {
      :back => controls.pace = :back
      :forward => controls.pace = :forward
      :far => controls.steer = 1
      :near => controls.steer = -1
      :leap => {}
    }
  }

  controls
}
