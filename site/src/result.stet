// The card that comes up when a run is over.
import icons { Icon }
import widgets/dialog
import ./game
import ./keys
import ./records
import ./rules/run { Fate }
import ./rules/score { Score, seconds_text }

table headline(fate: Fate) -> Str {
  :arrived      => "You reached the oasis"
  :overbalanced => "Over the edge"
  :swallowed    => "Swallowed by the sand"
  :blown_away   => "Blown away"
}

fn spared_text() -> Text {
  "{game.run.camps_spared()} of {game.goals.camps} camps spared"
}

pub view Result(fate: Fate) {
  <dialog.AlertDialog
    class="result"
    aria-label={headline(fate)}
    on.close={keys.escape_on_result()}
    on.keydown={keys.down_on_result(event)}
  >
    <p class="eyebrow">{game.level.title()}</p>
    <h2>{headline(fate)}</h2>
    match fate {
      :arrived => if Score.of(game.run) is some(earned) { <Stars earned={earned}/> }
      :overbalanced => <Loss>
        "Leaning out over a gap costs balance. Let go of → when the arc turns red."
      </Loss>
      :swallowed => <Loss>
        "Fallen dominoes sink. Keep up with the wave, and leap across if it stalls."
      </Loss>
      :blown_away => <Loss>
        "Hold ← to stall the wave until the dust devil has crossed, and then run."
      </Loss>
    }
    <p class="muted" id="tally">
      "{game.run.toppled()} of {game.desert.course.dominoes.size} dominoes toppled"
    </p>
    if records.best(game.level) is some(best) {
      <p class="muted" id="best">
        "Your best: {seconds_text(best.tenths)}, {best.toppled} toppled"
        if best.is_flawless { ", Flawless" }
      </p>
    }
    <Choices fate={fate}/>
  </dialog.AlertDialog>
}

view Loss(children: view()) {
  <p>children()</p>
  <p class="muted" id="spared">{spared_text()}</p>
}

// The first button is the main one, and has the focus.
view Choices(fate: Fate) {
  live next = if fate == :arrived { game.level.next() } else { none }
  live is_again_first = @next is none and not game.journey.can_go_back()

  <footer>
    if @next is some(next) {
      <button class="primary" autofocus on.click={game.start(next)}>"Next crossing"</button>
    } else if game.journey.can_go_back() {
      <button class="primary" autofocus on.click={game.go_back()}>"From the waypoint"</button>
    }
    <button class.primary={@is_again_first} autofocus={@is_again_first} on.click={game.restart()}>
      "Run again"
    </button>
    <button on.click={game.show_menu()}>"Menu"</button>
  </footer>
}

view Stars(earned: Score) {
  <ul class="goals">
    <Goal is_won={true}>"Arrived"</Goal>
    <Goal is_won={game.goals.has_all_water(earned)}>
      "{earned.water} of {game.goals.water} water"
    </Goal>
    <Goal is_won={game.goals.is_within_par(earned)}>
      "{seconds_text(earned.tenths)}, par {game.goals.par_seconds}"
    </Goal>
    <Goal is_won={game.goals.has_all_camps(earned)}>{spared_text()}</Goal>
  </ul>
  if earned.is_flawless { <p class="flawless">"Flawless"</p> }
}

view Goal(is_won: Bool, children: view()) {
  <li>
    <span
      class="star"
      class.won={is_won}
      role="img"
      aria-label={if is_won { "Won" } else { "Missed" }}
    >
      <Icon name={icons.star}/>
    </span>
    children()
  </li>
}
