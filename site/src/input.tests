test "the later of two opposite keys wins, until it's let go" {
  var input = Input()
  input.press("ArrowRight", :forward)
  input.press("ArrowLeft", :back)
  input.press("ArrowRight", :forward)
  expect input.take_controls().pace == :back
  input.release("ArrowLeft")
  expect input.take_controls().pace == :forward
}

test "a control stays held while any key or finger is on it" {
  var input = Input()
  input.press("KeyW", :far)
  input.press("pointer 2", :far)
  input.release("KeyW")
  expect input.take_controls() == Controls { steer: 1 }
}

test "each press of Space is one leap, however long or short it is" {
  var input = Input()
  input.press("Space", :leap)
  expect input.take_controls().leap
  input.press("Space", :leap)
  expect not input.take_controls().leap
  input.release("Space")
  input.press("Space", :leap)
  input.release("Space")
  expect input.take_controls().leap
}
