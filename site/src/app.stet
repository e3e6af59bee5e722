// Riding the Domino Wave. This file lays out the page.
import ./game
import ./hud { Hud }
import ./keys
import ./menu { Menu }
import ./pause { Pause }
import ./records
import ./result { Result }
import ./stage { Stage }

// Nothing but the player's own run can set a record.
claim never uses records.save except [game.play]

view Page() {
  <main class="dark" on.keydown={keys.down_on_page(event)} on.keyup={keys.up(event)}>
    <Stage/>
    if game.screen == :menu {
      <Menu/>
    } else {
      <Hud/>
      if game.screen == :paused { <Pause/> }
      if game.is_over and game.run.ending is some(ending) { <Result fate={ending.fate}/> }
    }
  </main>
}
