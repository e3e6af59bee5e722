// What the player is holding down, whether with keys or with fingers on the pads.
import ./rules/runner { Controls }

pub type Control = back | forward | far | near | leap

// A source is a key's code or a pointer's id.
data Press { source: Text, control: Control }

pub type Input { presses: List<Press> = [], wants_leap: Bool = false }

pub fn Input.new() -> Input { Input {} }

// These go by where a key is, so that WASD works on any layout.
pub table control_for(code: Str) -> Control? {
  "ArrowLeft" or "KeyA"  => :back
  "ArrowRight" or "KeyD" => :forward
  "ArrowUp" or "KeyW"    => :far
  "ArrowDown" or "KeyS"  => :near
  "Space"                => :leap
  else                   => none
}

pub fn Input.press(edit self, source: Str, control: Control) {
  // A key that's held is reported again and again.
  if @presses.any(press => press.source == source) { return }
  @presses.push(Press { source, control })
  if control == :leap { @wants_leap = true }
}

pub fn Input.release(edit self, source: Str) { @presses.retain(press => press.source != source) }

pub fn Input.is_held(self, control: Control) -> Bool {
  @presses.any(press => press.control == control)
}

// The controls for the next tick. Of two opposite ones, the later press wins.
pub fn Input.take_controls(edit self) -> Controls {
  var controls = Controls { leap: replace(edit @wants_leap, false) }
  for press in @presses {
    match press.control {
      :back => controls.pace = :back
      :forward => controls.pace = :forward
      :far => controls.steer = 1
      :near => controls.steer = -1
      :leap => {}
    }
  }

  controls
}
