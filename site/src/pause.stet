// The card that's shown during a pause, and the keys that aren't for running.
import widgets/dialog
import widgets/shortcuts
import ./game
import ./input { control_for }
import ./sound

type Order = pause | restart | mute

const commands = [
  shortcuts.Command { id: Order.pause, label: "Pause or resume", keys: "p" },
  shortcuts.Command { id: Order.restart, label: "Start again", keys: "r" },
  shortcuts.Command { id: Order.mute, label: "Sound off or on", keys: "m" },
]

var listener = shortcuts.Listener()

// A dialog keeps its keys to itself, so each one calls this as well as the page.
pub fn hear_shortcut(event: KeyEvent) {
  // A key that was held before a card came up mustn't close it, or press its button.
  if event.repeat {
    if event.key is "Escape" | " " { event.prevent_default() }
    return
  }

  match @listener.press(event, commands) else return {
    :pause => if game.screen == :paused { game.resume() } else { game.pause() }
    :restart => game.restart()
    :mute => sound.toggle()
  }
}

// The keys for playing are heard during a pause too, so that they act as soon as it ends.
fn key_down(event: KeyEvent) {
  if control_for(event.code) is some(control) and not (event.ctrl or event.alt or event.meta) {
    game.press(event.code, control, is_repeat: event.repeat)

    // Space is also for the card's buttons.
    if control != :leap { return }
  }

  hear_shortcut(event)
}

pub view Pause() {
  <dialog.Dialog aria-label="Paused" on.close={game.resume()} on.keydown={key_down(event)}>
    <p class="eyebrow">{game.level.title()}</p>
    <h2>"Paused"</h2>
    <ul class="help">
      <li><kbd>"→"</kbd>"Run, and lean out to hurry the fall"</li>
      <li><kbd>"←"</kbd>"Hang back, to stall it"</li>
      <li><kbd>"↑ ↓"</kbd>"Steer a teal domino into one branch"</li>
      <li><kbd>"Space"</kbd>"Leap to the ring on the other branch"</li>
    </ul>
    <shortcuts.Sheet commands={commands}/>
    <footer>
      <button class="primary" autofocus on.click={game.resume()}>"Resume"</button>
      <button on.click={game.restart()}>"Start again"</button>
      <button on.click={game.show_menu()}>"Menu"</button>
    </footer>
  </dialog.Dialog>
}
