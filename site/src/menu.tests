import test_tabs { css, role, wait }
import ./helpers {
  Figures, figures, first_figures, hold, menu_captions, menu_stars, open_game, run_with_rests,
  start_crossing,
}

with test_tabs

const seed_field = "Or any seed, for a wild desert"

test "Enter starts the first crossing afresh, whatever the guide was doing" {
  tab = open_game()
  wait(3s)
  tab.press("enter")
  wait(1s)
  expect tab.texts(css("h1")) == ["First Light"] and figures(tab) == first_figures
}

test "the guide's crossing isn't saved as the player's" {
  set_time_limit(120s)
  tab = open_game()
  wait(45s)
  expect tab.count(role(:img, "0 of 4 stars")) == 6 and tab.stored(:local, "records") is none
}

test "an arrival is remembered after a reload, and a failure changes nothing" {
  set_time_limit(120s)
  tab = start_crossing()
  run_with_rests(tab)
  time = figures(tab).clock
  expect tab.texts(css("#best")) == ["Your best: {time}, 43 toppled"]
  tab.click("Run again")
  hold(tab, "right", 200ms)
  wait(8s)
  expect tab.texts(css("#best")) == ["Your best: {time}, 43 toppled"]
  tab.reload()
  expect menu_captions(tab)[..3] == ["Best {time}", "Start here", "3 forks"]
  expect tab.count(role(:img, "2 of 4 stars")) == 1 and tab.is_focused("Broken Road")
  expect tab.count(css(".star.won")) == 2
}

test "a slower run keeps the best time and water, and adds what it did better" {
  set_time_limit(120s)
  tab = open_game()
  tab.store(:local, "records", `{"best":{"first_light":{"tenths":150,"water":3,"toppled":30}}}`)
  tab.click("First Light")
  run_with_rests(tab)
  expect tab.texts(css("#best")) == ["Your best: 15.0 s, 43 toppled"]
  tab.click("Menu")
  expect tab.count(role(:img, "3 of 4 stars")) == 1
}

test "a record from before there were camps keeps its figures and stars, and isn't flawless" {
  tab = open_game()
  tab.store(:local, "records", `{"best":{"first_light":{"tenths":189,"water":3,"toppled":43}}}`)
  tab.reload()
  expect tab.is_visible("Best 18.9 s") and menu_stars(tab, "First Light") == "3 of 4 stars"
  expect tab.count(css(".star.won")) == 3 and tab.count(css(".star")) == 24
}

test "a damaged record counts as none for its own desert alone, until an arrival replaces it" {
  set_time_limit(120s)
  damaged = each(
    `{"tenths":"x","water":3,"toppled":30}`,
    `{"tenths":-5,"water":3,"toppled":30}`,
    `{"tenths":150,"water":-1,"toppled":30}`,
  )
  flawless = `{"tenths":380,"water":5,"toppled":50,"camps":2,"is_flawless":true}`
  tab = open_game()
  tab.store(
    :local,
    "records",
    `{"best":{"first_light":` + damaged + `,"broken_road":` + flawless + `}}`,
  )
  tab.reload()
  expect menu_captions(tab)[..2] == ["Start here", "Best 38.0 s"]
  expect menu_stars(tab, "First Light") == "0 of 4 stars"
  expect menu_stars(tab, "Broken Road") == "4 of 4 stars, Flawless"

  tab.click("First Light")
  run_with_rests(tab)
  tab.reload()
  expect menu_captions(tab)[..2] == ["Best 19.4 s", "Best 38.0 s"]
  expect menu_stars(tab, "First Light") == "2 of 4 stars"
  expect menu_stars(tab, "Broken Road") == "4 of 4 stars, Flawless"
}

test "the menu fits across a phone, with four stars and Flawless on its cards" {
  tab = open_game()
  flawless = `{"tenths":1050,"water":11,"toppled":30,"camps":5,"is_flawless":true}`
  tab.store(
    :local,
    "records",
    `{"best":{"first_light":` + flawless + `,"moon_run":` + flawless + `}}`,
  )
  for width in [320, 360, 390, 412, 430] {
    tab.resize(width, 720)
    expect tab.count(css(".flawless")) == 2 and not tab.overflows_horizontally(css(".menu"))
  }
}

test "a run with two stars takes nothing from a flawless record" {
  set_time_limit(120s)
  tab = open_game()
  flawless = `{"tenths":150,"water":3,"toppled":30,"camps":1,"is_flawless":true}`
  tab.store(:local, "records", `{"best":{"first_light":` + flawless + `}}`)
  tab.click("First Light")
  run_with_rests(tab)
  expect tab.count(role(:img, "Won")) == 2 and tab.count(css(".flawless")) == 0
  expect tab.texts(css("#best")) == ["Your best: 15.0 s, 43 toppled, Flawless"]
  tab.click("Menu")
  expect menu_stars(tab, "First Light") == "4 of 4 stars, Flawless"
}

test "a wild desert has an address that opens it again" {
  tab = open_game()
  tab.type(seed_field, "4021")
  tab.click("Cross it")
  expect tab.address() == "/?seed=4021"
  linked = open_game("/?seed=4021")
  expect linked.texts(css("h1")) == ["Wild desert 4021"]
  expect linked.attribute(css(".chart path"), "d") == tab.attribute(css(".chart path"), "d")
  expect linked.is_visible("Par 61 s")
    and figures(linked) == Figures { ..first_figures, water: "0 of 7", camps: "3 of 3" }
}

test "each wild desert shows its own record, or none" {
  (seed, dominoes, best) = each(
    (4021, 109, "Your best: 60.1 s, 90 toppled"),
    (4022, 107, "Your best: 70.2 s, 80 toppled"),
    (9, 102, ""),
  )
  tab = open_game("/?seed={seed}")
  tab.store(
    :local,
    "records",
    `{"best":{"wild_4021":{"tenths":601,"water":7,"toppled":90},`
      + `"wild_4022":{"tenths":702,"water":1,"toppled":80},`
      + `"first_light":{"tenths":150,"water":3,"toppled":30}}}`,
  )
  hold(tab, "right", 200ms)
  wait(8s)
  expect tab.texts(css("#tally")) == ["{figures(tab).toppled} of {dominoes} dominoes toppled"]
  expect tab.texts(css("#best")).join("") == best
}

test "a seed that isn't one starts nothing, whether it's typed or in the address" {
  seed = each("", "0", "1000000", "sand")
  tab = open_game("/?seed={seed}")
  tab.type(seed_field, seed)
  tab.press_in(seed_field, "enter")
  expect tab.is_disabled("Cross it") and tab.count(css(".hud")) == 0
}
