import test_tabs { BrowserTab, css, role, wait }
import ./helpers {
  figures, hold, menu_captions, menu_stars, open_game, run_with_rests, start_crossing,
}
import ./level { Crossing }

with test_tabs

// Browsers hold records in these layouts, so they're spelled out here and not left to the encoder.
pub fn record(best: Score) -> Text {
  "\{{first_fields(best)},\"camps\":{best.camps},\"is_flawless\":{best.is_flawless}\}"
}

fn record_before_camps(best: Score) -> Text { "\{{first_fields(best)}\}" }

fn first_fields(best: Score) -> Text {
  "\"tenths\":{best.tenths},\"water\":{best.water},\"toppled\":{best.toppled}"
}

// The whole saved text, from each desert's name and its record.
pub fn saved_text(records: [(Text, Text)]) -> Text {
  `{"best":{` + records.map(((name, text)) => "\"{name}\":{text}").join(",") + `}}`
}

pub fn store_records(tab: BrowserTab, records: [(Text, Text)]) {
  tab.store(:local, "records", saved_text(records))
}

const quick = Score { tenths: 150, water: 3, toppled: 30 }

test "the guide's crossing isn't saved as the player's" {
  set_time_limit(120s)
  tab = open_game()
  wait(45s)
  expect tab.count(role(:img, "0 of 4 stars")) == 6 and tab.stored(:local, "records") is none
}

test "an arrival is remembered after a reload, and a failure changes nothing" {
  set_time_limit(120s)
  tab = start_crossing()
  run_with_rests(tab)
  time = figures(tab).clock
  expect tab.texts(css("#best")) == ["Your best: {time}, 43 toppled"]
  tab.click("Run again")
  hold(tab, "right", 200ms)
  wait(8s)
  expect tab.texts(css("#best")) == ["Your best: {time}, 43 toppled"]
  tab.reload()
  expect menu_captions(tab)[..3] == ["Best {time}", "Start here", "3 forks"]
  expect tab.count(role(:img, "2 of 4 stars")) == 1 and tab.is_focused("Broken Road")
  expect tab.count(css(".star.won")) == 2
}

test "a slower run keeps the best time and water, and adds what it did better" {
  set_time_limit(120s)
  tab = open_game()
  store_records(tab, [("first_light", record_before_camps(quick))])
  tab.click("First Light")
  run_with_rests(tab)
  expect tab.texts(css("#best")) == ["Your best: 15.0 s, 43 toppled"]
  tab.click("Menu")
  expect tab.count(role(:img, "3 of 4 stars")) == 1
}

test "a record from before there were camps keeps its figures and stars, and isn't flawless" {
  tab = open_game()
  earlier = record_before_camps(Score { tenths: 189, water: 3, toppled: 43 })
  store_records(tab, [("first_light", earlier)])
  tab.reload()
  expect tab.is_visible("Best 18.9 s") and menu_stars(tab, "First Light") == "3 of 4 stars"
  expect tab.count(css(".star.won")) == 3 and tab.count(css(".star")) == 24
}

test "a damaged record counts as none for its own desert alone, until an arrival replaces it" {
  set_time_limit(120s)
  damaged = each(
    record_before_camps(quick).replace("150", `"x"`),
    record_before_camps(Score { ..quick, tenths: -5 }),
    record_before_camps(Score { ..quick, water: -1 }),
  )
  flawless = record(Score { tenths: 380, water: 5, toppled: 50, camps: 2, is_flawless: true })
  tab = open_game()
  store_records(tab, [("first_light", damaged), ("broken_road", flawless)])
  tab.reload()
  expect menu_captions(tab)[..2] == ["Start here", "Best 38.0 s"]
  expect menu_stars(tab, "First Light") == "0 of 4 stars"
  expect menu_stars(tab, "Broken Road") == "4 of 4 stars, Flawless"

  tab.click("First Light")
  run_with_rests(tab)
  tab.reload()
  expect menu_captions(tab)[..2] == ["Best 19.4 s", "Best 38.0 s"]
  expect menu_stars(tab, "First Light") == "2 of 4 stars"
  expect menu_stars(tab, "Broken Road") == "4 of 4 stars, Flawless"
}

test "a run with two stars takes nothing from a flawless record" {
  set_time_limit(120s)
  tab = open_game()
  store_records(tab, [("first_light", record(Score { ..quick, camps: 1, is_flawless: true }))])
  tab.click("First Light")
  run_with_rests(tab)
  expect tab.count(role(:img, "Won")) == 2 and tab.count(css(".flawless")) == 0
  expect tab.texts(css("#best")) == ["Your best: 15.0 s, 43 toppled, Flawless"]
  tab.click("Menu")
  expect menu_stars(tab, "First Light") == "4 of 4 stars, Flawless"
}

test "each wild desert shows its own record, or none" {
  (seed, dominoes, best) = each(
    (4021, 109, "Your best: 60.1 s, 90 toppled"),
    (4022, 107, "Your best: 70.2 s, 80 toppled"),
    (9, 102, ""),
  )
  tab = open_game("/?seed={seed}")
  store_records(tab, [
    ("wild_4021", record_before_camps(Score { tenths: 601, water: 7, toppled: 90 })),
    ("wild_4022", record_before_camps(Score { tenths: 702, water: 1, toppled: 80 })),
    ("first_light", record_before_camps(quick)),
  ])
  hold(tab, "right", 200ms)
  wait(8s)
  expect tab.texts(css("#tally")) == ["{figures(tab).toppled} of {dominoes} dominoes toppled"]
  expect tab.texts(css("#best")).join("") == best
}

const sound = record(Score { tenths: 380, water: 20, toppled: 50, camps: 9, is_flawless: true })

// Each figure in turn has each wrong value, and then the whole record does.
fn damaged_records() -> List<Text> {
  deep = "[".repeat(300) + "]".repeat(300)
  wrong = [`-1`, `"x"`, `"5"`, `1.5`, `1e999`, `99999999999999999999`, `[]`, `{}`, `"\ud800"`, deep]
  var records: List<Text> = [
    `null`,
    `true`,
    `{"tenths":1,"tenths":"x"}`,
    `7,"lost":7,"lost":7`,
    `{"water":3,"toppled":30}`,
    sound.replace("380", "null"),
  ]
  for value in wrong {
    records.push(value)
    for figure in ["380", "20", "50", "9", "true"] { records.push(sound.replace(figure, value)) }
  }

  records
}

test "whichever record is damaged, and however, it's the only one that doesn't show" {
  set_time_limit(300s)
  tab = open_game()
  for turn, damaged in damaged_records() {
    victim = Crossing.all[turn % Crossing.all.size]
    store_records(
      tab,
      Crossing.all.map(
        crossing => (Text(crossing.name), if crossing == victim { damaged } else { sound })
      ),
    )
    expect menu_captions(tab) == Crossing.all.map(
      crossing => Text(if crossing == victim { "Start here" } else { "Best 38.0 s" })
    )
    expect menu_stars(tab, victim.title) == "0 of 4 stars" and tab.count(css(".flawless")) == 5
  }
}

test "if the saved text isn't JSON, no crossing has a record until the next arrival" {
  set_time_limit(120s)
  tab = open_game()
  tab.store(:local, "records", "sand")
  tab.reload()
  expect menu_captions(tab) == ["Start here", "2 forks", "3 forks", "3 forks", "4 forks", "5 forks"]
  expect tab.count(role(:img, "0 of 4 stars")) == 6
  tab.click("First Light")
  run_with_rests(tab)
  tab.reload()
  expect menu_captions(tab)[0] == "Best 19.4 s"
}
