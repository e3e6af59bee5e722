import test_tabs { BrowserTab, css, open_tab, wait }

// A small window and few frames keep the tests quick.
pub fn open_game(address: Str = "/") -> BrowserTab {
  tab = open_tab(address)
  tab.resize(660, 400)
  tab.set_frame_rate(10)
  wait(200ms)
  tab
}

pub fn start_crossing(title: Str = "First Light") -> BrowserTab {
  tab = open_game()
  tab.click(title)
  tab
}

pub fn hold(tab: BrowserTab, key: Str, time: Duration) {
  tab.key_down(key)
  wait(time)
  tab.key_up(key)
}

// The dominoes toppled, the water and the time.
pub fn figures(tab: BrowserTab) -> List<Text> { tab.texts(css(".hud dl > :not(#camps) dd")) }

pub fn is_lit(tab: BrowserTab, pad: Str) -> Bool { tab.attribute(pad, "aria-pressed") == "true" }

// The label and the figure, as in "Camps 2 of 3".
pub fn camps(tab: BrowserTab) -> Text { tab.texts(css("#camps > *")).join(" ") }

// The stars on a crossing's card in the menu, and whether it's flawless.
pub fn card(tab: BrowserTab, title: Str) -> Text {
  button = `.crossing[aria-label="` + title + `"]`
  stars = tab.attribute(css("{button} .stars"), "aria-label") else ""
  ([stars] + tab.texts(css("{button} .flawless"))).join(", ")
}

// Runs, with a short rest now and then, until the result comes up.
pub fn run_with_rests(tab: BrowserTab) {
  for _ in 0..40 {
    if tab.count(css("dialog")) > 0 { return }
    hold(tab, "right", 1500ms)
    wait(200ms)
  }
}
