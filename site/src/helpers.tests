// How the page's tests play the game, and read what it shows.
import test_tabs { BrowserTab, becomes_true, css, open_tab, role, wait }

// A small window and few frames keep the tests quick.
pub fn open_game(address: Str = "/") -> BrowserTab {
  tab = open_tab(address)
  tab.resize(660, 400)
  tab.set_frame_rate(10)
  wait(200ms)
  tab
}

pub fn start_crossing(title: Str = "First Light") -> BrowserTab {
  tab = open_game()
  tab.click(title)
  tab
}

pub fn hold(tab: BrowserTab, key: Str, time: Duration) {
  tab.key_down(key)
  wait(time)
  tab.key_up(key)
}

// Runs, with a short rest now and then, until the result comes up.
pub fn run_with_rests(tab: BrowserTab) {
  for _ in 0..40 {
    if has_card(tab) { return }
    hold(tab, "right", 1500ms)
    wait(200ms)
  }
}

// The figures along the top of a run, as they're shown.
pub data Figures { toppled: Text, water: Text, camps: Text, clock: Text }

// This is how First Light begins.
pub const first_figures = Figures { toppled: "0", water: "0 of 3", camps: "1 of 1", clock: "0.0 s" }

pub fn figures(tab: BrowserTab) -> Figures {
  ["Toppled", toppled, "Water", water, "Camps", camps, _, clock] =
    tab.texts(css(".hud dt, .hud dd")) else panic("the page doesn't show the four figures")
  Figures { toppled, water, camps, clock }
}

pub fn wait_for_clock(tab: BrowserTab, time: Str) {
  expect becomes_true(5s, () => figures(tab).clock == time)
}

// It's empty if there's no hint.
pub fn shown_hint(tab: BrowserTab) -> Text { tab.texts(css(".hints p")).join("") }

pub fn is_lit(tab: BrowserTab, button: Str) -> Bool {
  pressed = tab.attribute(button, "aria-pressed")
  expect pressed is some("true" | "false")
  pressed == "true"
}

pub fn lit_pads(tab: BrowserTab) -> List<Text> { tab.texts(css(`.pad[aria-pressed="true"]`)) }

pub fn is_on_menu(tab: BrowserTab) -> Bool { tab.count(css(".menu")) == 1 }

pub fn is_paused(tab: BrowserTab) -> Bool { tab.is_visible(role(:dialog, "Paused")) }

// Whether a pause or a result is up.
pub fn has_card(tab: BrowserTab) -> Bool { tab.count(css("dialog")) > 0 }

pub fn card_buttons(tab: BrowserTab) -> List<Text> { tab.texts(css("dialog button")) }

// Whether this is the card's one highlighted button, and has the focus.
pub fn is_main_button(tab: BrowserTab, label: Str) -> Bool {
  tab.texts(css("dialog .primary")) == [label] and tab.is_focused(label)
}

// The line under each crossing's name in the menu, such as "Best 19.4 s".
pub fn menu_captions(tab: BrowserTab) -> List<Text> { tab.texts(css(".crossing small")) }

// A crossing's stars in the menu, as in "4 of 4 stars, Flawless".
pub fn menu_stars(tab: BrowserTab, title: Str) -> Text {
  button = `.crossing[aria-label="` + title + `"]`
  stars = tab.attribute(css("{button} .stars"), "aria-label") else ""
  ([stars] + tab.texts(css("{button} .flawless"))).join(", ")
}
