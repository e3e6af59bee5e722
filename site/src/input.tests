fn Input.push_key(edit self, code: Str, control: Control) {
  expect @press(Press { source: :key(code), control })
}

test "the later of two opposite keys wins, until it's let go" {
  var input = Input()
  input.push_key("ArrowRight", :forward)
  input.push_key("ArrowLeft", :back)
  input.push_key("ArrowRight", :forward)
  expect input.take_controls().pace == :back
  input.release(:key("ArrowLeft"))
  expect input.take_controls().pace == :forward
}

test "a control stays held while any key or finger is on it" {
  var input = Input()
  input.push_key("KeyW", :far)
  expect input.press(Press { source: :pad(2), control: :far })
  input.release(:key("KeyW"))
  expect input.take_controls() == Controls { steer: 1 }
}

test "each press of Space is one leap, however long or short it is" {
  var input = Input()
  input.push_key("Space", :leap)
  expect input.take_controls().leap
  input.push_key("Space", :leap)
  expect not input.take_controls().leap
  input.release(:key("Space"))
  input.push_key("Space", :leap)
  input.release(:key("Space"))
  expect input.take_controls().leap
}

test "a key that was already down acts with its next repeat, unless held keys are ignored" {
  (is_ignoring, is_in_pause) = (each(true, false), each(true, false))
  var input = if is_ignoring { Input.ignoring_held_keys() } else { Input() }
  repeat = Press { source: :key("KeyD"), control: :forward, is_repeat: true }
  is_heard = if is_in_pause { input.hold(repeat) } else { input.press(repeat) }
  expect is_heard == not is_ignoring and input.is_held(:forward) == is_heard
}
