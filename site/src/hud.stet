// What's shown over the picture during a run: the figures, the hints and the pads.
import browser
import icons { Icon }
import ./chart { Chart }
import ./game
import ./hint { current_hint }
import ./input { Control, Press }
import ./rules/score { tenths }
import ./sound

pub fn seconds_text(count: Int) -> Text { "{count / 10}.{count % 10} s" }

pub view Hud() {
  live time = seconds_text(tenths(game.run.race_ticks))
  live water = game.run.water.size
  live camps = game.run.camps_spared()
  live toppled = game.run.toppled()
  live advice = current_hint(game.journey)

  <header class="hud">
    <h1>{game.level.title()}</h1>
    <Chart/>
    <dl>
      <div><dt>"Toppled"</dt><dd>"{@toppled}"</dd></div>
      <div><dt>"Water"</dt><dd>"{@water} of {game.goals.water}"</dd></div>
      <div><dt>"Camps"</dt><dd>"{@camps} of {game.goals.camps}"</dd></div>
      <div><dt>"Par {game.goals.par_seconds} s"</dt><dd>{@time}</dd></div>
    </dl>
    <div class="hud-buttons">
      <HudButton aria-label="Mute" aria-pressed={sound.is_muted} on.press={sound.toggle()}>
        <Icon name={if sound.is_muted { icons.volume_x } else { icons.volume_2 }}/>
      </HudButton>
      <HudButton aria-label="Pause" on.press={game.pause()}><Icon name={icons.pause}/></HudButton>
    </div>
  </header>
  <div class="hints" role="status">
    if @advice is some(advice) { <p class.urgent={advice.is_urgent}>{advice.words}</p> }
  </div>
  <div class="pads">
    <div class="pad-group">
      <Pad control={:far} label="Steer far"><Icon name={icons.arrow_up}/></Pad>
      <Pad control={:near} label="Steer near"><Icon name={icons.arrow_down}/></Pad>
      <Pad control={:leap} label="Leap"><kbd>"Space"</kbd></Pad>
    </div>
    <div class="pad-group">
      <Pad control={:back} label="Hang back"><Icon name={icons.arrow_left}/></Pad>
      <Pad control={:forward} label="Run"><Icon name={icons.arrow_right}/></Pad>
    </div>
  </div>
}

// A browser clicks only for a finger that's alone from start to finish, so for any other this
// hears the finger lift.
view HudButton(on.press, children: view(), ...button) {
  var has_company = false

  fn hear_lift(lift: TouchEvent) {
    if not @has_company or not is_on_its_button(lift) { return }

    // This keeps it to one press, in a browser that would click after all.
    if lift.cancelable { lift.prevent_default() }
    on.press()
  }

  <button
    class="icon"
    on.mount={document.on_touchstart(start => @has_company = start.touches.size > 1)}
    on.click={on.press()}
    on.touchend={
      if browser.event_of(event.handle)?.as<TouchEvent>() is some(lift) { hear_lift(lift) }
    }
    ...
  >
    children()
  </button>
}

fn is_on_its_button(lift: TouchEvent) -> Bool {
  button = lift.current_target?.as<Element>() else return false
  box = button.get_bounding_client_rect()
  lift.changed_touches.any(
    touch => box.left <= touch.client_x <= box.right and box.top <= touch.client_y <= box.bottom
  )
}

// A pad is held with a finger or the mouse, and also shows which key does the same.
view Pad(control: Control, label: Str, children: view()) {
  <button
    class="pad pad-{control.name}"
    tabindex="-1"
    aria-label={label}
    aria-pressed={game.input.is_held(control)}
    on.pointerdown={game.press(Press { source: :pad(event.id), control })}
    on.pointermove={}
    on.pointerup={game.release(:pad(event.id))}
    on.pointercancel={game.release(:pad(event.id))}
    on.contextmenu={event.prevent_default()}
  >
    children()
    <span>{label}</span>
  </button>
}

expect seconds_text(5) == "0.5 s" and seconds_text(1234) == "123.4 s"
