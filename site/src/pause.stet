// The card that's shown during a pause.
import widgets/dialog
import widgets/shortcuts
import ./game
import ./keys

pub view Pause() {
  <dialog.Dialog
    aria-label="Paused"
    on.close={keys.escape_on_pause()}
    on.keydown={keys.down_on_pause(event)}
  >
    <p class="eyebrow">{game.level.title()}</p>
    <h2>"Paused"</h2>
    <ul class="help">
      <li><kbd>"→"</kbd>"Run, and lean out to hurry the fall"</li>
      <li><kbd>"←"</kbd>"Hang back, to stall it"</li>
      <li><kbd>"↑ ↓"</kbd>"Steer a teal domino into one branch"</li>
      <li><kbd>"Space"</kbd>"Leap to the ring on the other branch"</li>
    </ul>
    <shortcuts.Sheet commands={keys.commands}/>
    <footer>
      <button class="primary" autofocus on.click={game.resume()}>"Resume"</button>
      <button on.click={game.restart()}>"Start again"</button>
      <button on.click={game.show_menu()}>"Menu"</button>
    </footer>
  </dialog.Dialog>
}
