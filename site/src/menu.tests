import test_tabs { css, wait }
import ./helpers { Figures, figures, first_figures, menu_captions, open_game }
import ./records { record, store_records }
import ./rules/score { Score }

with test_tabs

const seed_field = "Or any seed, for a wild desert"

test "Enter starts the first crossing afresh, whatever the guide was doing" {
  tab = open_game()
  wait(3s)
  tab.press("enter")
  wait(1s)
  expect tab.texts(css("h1")) == ["First Light"] and figures(tab) == first_figures
}

test "the menu fits across a phone, with four stars and Flawless on its cards" {
  tab = open_game()
  flawless = record(Score { tenths: 1050, water: 11, toppled: 30, camps: 5, is_flawless: true })
  store_records(tab, [("first_light", flawless), ("moon_run", flawless)])
  for width in [320, 360, 390, 412, 430] {
    tab.resize(width, 720)
    expect tab.count(css(".flawless")) == 2 and not tab.overflows_horizontally(css(".menu"))
  }
}

test "a wild desert has an address that opens it again" {
  tab = open_game()
  tab.type(seed_field, "4021")
  tab.click("Cross it")
  expect tab.address() == "/?seed=4021"
  linked = open_game("/?seed=4021")
  expect linked.texts(css("h1")) == ["Wild desert 4021"]
  expect linked.attribute(css(".chart path"), "d") == tab.attribute(css(".chart path"), "d")
  expect linked.is_visible("Par 61 s")
    and figures(linked) == Figures { ..first_figures, water: "0 of 7", camps: "3 of 3" }
}

test "a seed that isn't one starts nothing, whether it's typed or in the address" {
  seed = each("", "0", "1000000", "sand")
  tab = open_game("/?seed={seed}")
  tab.type(seed_field, seed)
  tab.press_in(seed_field, "enter")
  expect tab.is_disabled("Cross it") and tab.count(css(".hud")) == 0
}

test "once every crossing has a record, none says to start there, and the first has the focus" {
  tab = open_game()
  slow = record(Score { tenths: 1200, water: 0, toppled: 30 })
  store_records(tab, Crossing.all.map(crossing => (Text(crossing.name), slow)))
  tab.reload()
  expect menu_captions(tab) == List.filled(6, Text("Best 120.0 s"))
    and tab.is_focused("First Light")
}
