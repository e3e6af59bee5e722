// Riding the Domino Wave. This file lays out the page and hears the keyboard.
import ./game
import ./hud { Hud }
import ./input { control_for }
import ./menu { Menu }
import ./pause { Pause, hear_shortcut }
import ./records
import ./result { Result }
import ./stage { Stage }

// Nothing but the player's own run can set a record.
claim never uses records.save except [game.play]

fn key_down(event: KeyEvent) {
  if game.screen != :playing or event.ctrl or event.alt or event.meta { return }
  if control_for(event.code) is some(control) {
    event.prevent_default()
    game.press(event.code, control, is_repeat: event.repeat)
  } else if event.key == "Escape" and not event.repeat {
    event.prevent_default()
    game.pause()
  } else {
    hear_shortcut(event)
  }
}

view Page() {
  <main class="dark" on.keydown={key_down(event)} on.keyup={game.release(event.code)}>
    <Stage/>
    if game.screen == :menu {
      <Menu/>
    } else {
      <Hud/>
      if game.screen == :paused { <Pause/> }
      if game.is_over and game.run.ending is some(ending) { <Result fate={ending.fate}/> }
    }
  </main>
}
