// A button that acts once for each tap, whatever other fingers are doing.
import browser

// A browser clicks only for a finger that's alone from start to finish, so for any other this
// hears the finger lift.
pub view TapButton(on.press, children: view(), ...button) {
  var has_company = false

  fn hear_lift(lift: TouchEvent) {
    if not @has_company or not is_on_its_button(lift) { return }

    // This keeps it to one press, in a browser that would click after all.
    if lift.cancelable { lift.prevent_default() }
    on.press()
  }

  <button
    class="icon"
    on.mount={document.on_touchstart(start => @has_company = start.touches.size > 1)}
    on.click={on.press()}
    on.touchend={
      if browser.event_of(event.handle)?.as<TouchEvent>() is some(lift) { hear_lift(lift) }
    }
    ...
  >
    children()
  </button>
}

fn is_on_its_button(lift: TouchEvent) -> Bool {
  button = lift.current_target?.as<Element>() else return false
  box = button.get_bounding_client_rect()
  lift.changed_touches.any(
    touch => box.left <= touch.client_x <= box.right and box.top <= touch.client_y <= box.bottom
  )
}
