// What's shown over the picture during a run: the figures, the hints and the pads.
import icons { Icon }
import ./chart { Chart }
import ./game
import ./hint { current_hint }
import ./input { Control, Press }
import ./rules/score { seconds_text, tenths }
import ./sound
import ./tap_button { TapButton }

pub view Hud() {
  live time = seconds_text(tenths(game.run.race_ticks))
  live water = game.run.water.size
  live camps = game.run.camps_spared()
  live toppled = game.run.toppled()
  live advice = current_hint(game.journey)

  <header class="hud">
    <h1>{game.level.title()}</h1>
    <Chart/>
    <dl>
      <div><dt>"Toppled"</dt><dd>"{@toppled}"</dd></div>
      <div><dt>"Water"</dt><dd>"{@water} of {game.goals.water}"</dd></div>
      <div><dt>"Camps"</dt><dd>"{@camps} of {game.goals.camps}"</dd></div>
      <div><dt>"Par {game.goals.par_seconds} s"</dt><dd>{@time}</dd></div>
    </dl>
    <div class="hud-buttons">
      <TapButton aria-label="Mute" aria-pressed={sound.is_muted} on.press={sound.toggle()}>
        <Icon name={if sound.is_muted { icons.volume_x } else { icons.volume_2 }}/>
      </TapButton>
      <TapButton aria-label="Pause" on.press={game.pause()}><Icon name={icons.pause}/></TapButton>
    </div>
  </header>
  <div class="hints" role="status">
    if @advice is some(advice) { <p class.urgent={advice.is_urgent}>{advice.words}</p> }
  </div>
  <div class="pads">
    <div class="pad-group">
      <Pad control={:far} label="Steer far"><Icon name={icons.arrow_up}/></Pad>
      <Pad control={:near} label="Steer near"><Icon name={icons.arrow_down}/></Pad>
      <Pad control={:leap} label="Leap"><kbd>"Space"</kbd></Pad>
    </div>
    <div class="pad-group">
      <Pad control={:back} label="Hang back"><Icon name={icons.arrow_left}/></Pad>
      <Pad control={:forward} label="Run"><Icon name={icons.arrow_right}/></Pad>
    </div>
  </div>
}

// A pad is held with a finger or the mouse, and also shows which key does the same. Having an
// on.pointermove makes it follow the pointer, so a mouse that has slid off it is heard to let go.
view Pad(control: Control, label: Str, children: view()) {
  <button
    class="pad pad-{control.name}"
    tabindex="-1"
    aria-label={label}
    aria-pressed={game.input.is_held(control)}
    on.pointerdown={game.press(Press { source: :pad(event.id), control })}
    on.pointermove={}
    on.pointerup={game.release(:pad(event.id))}
    on.pointercancel={game.release(:pad(event.id))}
    on.contextmenu={event.prevent_default()}
  >
    children()
    <span>{label}</span>
  </button>
}
