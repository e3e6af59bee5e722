import test_tabs { css }
import ./helpers { menu_captions, menu_stars, open_game }
import ./level { Crossing }

with test_tabs

const sound = `{"tenths":380,"water":20,"toppled":50,"camps":9,"is_flawless":true}`

// Each figure in turn has each wrong value, and then the whole record does.
fn damaged_records() -> List<Text> {
  deep = "[".repeat(300) + "]".repeat(300)
  wrong = [`-1`, `"x"`, `"5"`, `1.5`, `1e999`, `99999999999999999999`, `[]`, `{}`, `"\ud800"`, deep]
  var records: List<Text> = [
    `null`,
    `true`,
    `{"tenths":1,"tenths":"x"}`,
    `7,"lost":7,"lost":7`,
    `{"water":3,"toppled":30}`,
    sound.replace("380", "null"),
  ]
  for value in wrong {
    records.push(value)
    for figure in ["380", "20", "50", "9", "true"] { records.push(sound.replace(figure, value)) }
  }

  records
}

test "whichever record is damaged, and however, it's the only one that doesn't show" {
  set_time_limit(300s)
  tab = open_game()
  for turn, damaged in damaged_records() {
    victim = Crossing.all[turn % Crossing.all.size]
    members = Crossing.all.map(
      crossing => "\"{crossing.name}\":{if crossing == victim { damaged[..] } else { sound }}"
    )
    tab.store(:local, "records", `{"best":{` + members.join(",") + `}}`)
    expect menu_captions(tab) == Crossing.all.map(
      crossing => Text(if crossing == victim { "Start here" } else { "Best 38.0 s" })
    )
    expect menu_stars(tab, victim.title) == "0 of 4 stars" and tab.count(css(".flawless")) == 5
  }
}
