test "the later of two opposite keys wins, until it's let go" {
  var input = Input()
  input.press(:key("ArrowRight"), :forward)
  input.press(:key("ArrowLeft"), :back)
  input.press(:key("ArrowRight"), :forward)
  expect input.take_controls().pace == :back
  input.release(:key("ArrowLeft"))
  expect input.take_controls().pace == :forward
}

test "a control stays held while any key or finger is on it" {
  var input = Input()
  input.press(:key("KeyW"), :far)
  input.press(:pad(2), :far)
  input.release(:key("KeyW"))
  expect input.take_controls() == Controls { steer: 1 }
}

test "each press of Space is one leap, however long or short it is" {
  var input = Input()
  input.press(:key("Space"), :leap)
  expect input.take_controls().leap
  input.press(:key("Space"), :leap)
  expect not input.take_controls().leap
  input.release(:key("Space"))
  input.press(:key("Space"), :leap)
  input.release(:key("Space"))
  expect input.take_controls().leap
}
