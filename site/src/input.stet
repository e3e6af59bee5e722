// What the player is holding down, whether with keys or with fingers on the pads.
import ./rules/runner { Controls }

pub type Control = back | forward | far | near | leap

pub type Source = key(code: Text) | pad(pointer: Int)

// A key that's held is reported again and again, as a repeat.
pub data Press { source: Source, control: Control, is_repeat: Bool = false }

pub type Input { presses: List<Press> = [], wants_leap: Bool = false, hears_repeats: Bool }

// Nothing is held. A key that was already down acts again with its next repeat.
pub fn Input.new() -> Input { Input { hears_repeats: true } }

// Nothing is held, and a key that was already down has to be pressed again.
pub fn Input.ignoring_held_keys() -> Input { Input { hears_repeats: false } }

// Returns false if the press is ignored. However long it's held, it asks for at most one leap.
pub fn Input.press(edit self, press: Press) -> Bool {
  was_down = @is_down(press.source)
  if not @hold(press) { return false }
  if press.control == :leap and not was_down { @wants_leap = true }
  true
}

// This is all that a press does during a pause. Returns false if it's ignored.
pub fn Input.hold(edit self, press: Press) -> Bool {
  // Nothing that's pressed during a pause asks for a leap.
  claim @wants_leap == old @wants_leap

  if press.is_repeat and not @hears_repeats { return false }
  if not @is_down(press.source) { @presses.push(press) }
  true
}

fn Input.is_down(self, source: Source) -> Bool { @presses.any(press => press.source == source) }

pub fn Input.release(edit self, source: Source) { @presses.retain(press => press.source != source) }

pub fn Input.release_pads(edit self) { @presses.retain(press => press.source is :key(_)) }

// Whether anything is held for running, hanging back or steering.
pub fn Input.is_moving(self) -> Bool { @presses.any(press => press.control != :leap) }

pub fn Input.is_held(self, control: Control) -> Bool {
  @presses.any(press => press.control == control)
}

// The controls for the next tick. Of two opposite ones, the later press wins.
pub fn Input.take_controls(edit self) -> Controls {
  var controls = Controls { leap: replace(edit @wants_leap, false) }
  for press in @presses {
    match press.control {
      :back => controls.pace = :back
      :forward => controls.pace = :forward
      :far => controls.steer = 1
      :near => controls.steer = -1
      :leap => {}
    }
  }

  controls
}
