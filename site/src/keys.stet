// What each key does, on each screen. A card keeps its keys from the page, so it passes them here
// itself. How long a key counts as held is for input.stet.
import widgets/shortcuts
import ./game
import ./input { Control, Press }
import ./sound

// The keys for playing go by where they are, so that WASD works on any layout.
table control_for(code: Str) -> Control? {
  "ArrowLeft" or "KeyA"  => :back
  "ArrowRight" or "KeyD" => :forward
  "ArrowUp" or "KeyW"    => :far
  "ArrowDown" or "KeyS"  => :near
  "Space"                => :leap
  else                   => none
}

pub type Order = pause | restart | mute

// The shortcuts go by their letters. They work on every screen but the menu.
pub const commands = [
  shortcuts.Command { id: Order.pause, label: "Pause or resume", keys: "p" },
  shortcuts.Command { id: Order.restart, label: "Start again", keys: "r" },
  shortcuts.Command { id: Order.mute, label: "Sound off or on", keys: "m" },
]

var listener = shortcuts.Listener()

// The menu leaves every key to the browser. In a run, a key plays, or it's Escape or a shortcut.
pub fn down_on_page(event: KeyEvent) {
  if game.screen != :playing or is_for_the_browser(event) { return }
  if control_for(event.code) is some(control) {
    event.prevent_default()
    press(event, control)
  } else if event.key == "Escape" and not event.repeat {
    event.prevent_default()
    game.pause()
  } else {
    hear_shortcut(event)
  }
}

// The keys for playing are heard during a pause too, so that they act as soon as it ends.
pub fn down_on_pause(event: KeyEvent) {
  if control_for(event.code) is some(control) and not is_for_the_browser(event) {
    press(event, control)

    // Space is also for the card's buttons.
    if control != :leap { return }
  }

  hear_shortcut(event)
}

// On a card, the browser hears Escape and asks to close it, as it does for a phone's Back button.
pub fn escape_on_pause() { game.resume() }

// A result has only the shortcuts, Escape, and the browser's own keys for its buttons.
pub fn down_on_result(event: KeyEvent) {
  // Left to the browser, a second Escape would shut the card for a moment, even if it's refused.
  if event.key == "Escape" and game.journey.can_go_back() { event.prevent_default() }
  hear_shortcut(event)
}

// The menu would forget the waypoint.
pub fn escape_on_result() {
  if not game.journey.can_go_back() { game.show_menu() }
}

// A key that comes up reaches the page from any screen.
pub fn up(event: KeyEvent) { game.release(:key(event.code)) }

fn is_for_the_browser(event: KeyEvent) -> Bool { event.ctrl or event.alt or event.meta }

fn press(event: KeyEvent, control: Control) {
  game.press(Press { source: :key(event.code), control, is_repeat: event.repeat })
}

fn hear_shortcut(event: KeyEvent) {
  // A key that was held before a card came up mustn't close it, or press its button.
  if event.repeat {
    if event.key is "Escape" | " " { event.prevent_default() }
    return
  }

  match @listener.press(event, commands) else return {
    :pause => if game.screen == :paused { game.resume() } else { game.pause() }
    :restart => game.restart()
    :mute => sound.toggle()
  }
}
