// The best scores, which are kept in the browser.
import json { Json }
import storage
import ./level { Level }
import ./rules/score { Score }

data Records { best: Map<Text, Score> = Map() }
Records is Json

live saved = storage.slot("records", Records {}, from_text: read_records)

// Reading them all at once is several times quicker, but fails if even one is damaged.
fn read_records(text: Str) -> Records? {
  if json.try_decode<Records>(text) is some(whole) { return whole }
  salvage_records(text)
}

// Takes them one at a time, so that a damaged one costs no other.
fn salvage_records(text: Str) -> Records? {
  // Without these, one record that repeats a name or is nested too deep would fail the whole text.
  options = json.Options { allow_duplicates: true, keep_deeper_raw: true }
  document = json.parse_with(text, options) catch _ { return none }
  var records = Records {}
  for member in try document.at("best").as_object() {
    found = member.value.decode<Score>() catch _ { continue }
    records.best[member.name] = found
  }

  records
}

pub fn best(level: Level) -> Score? { @saved.value.of_level(level) }

pub fn save(level: Level, latest: Score) {
  proved require latest.is_sound()

  @saved.change(it => it.add(level, latest))
}

fn Records.of_level(self, level: Level) -> Score? {
  // Whatever was saved, nobody is shown or has to beat a figure that no run could earn.
  claim if result is some(kept) {
    kept.tenths >= 0 and kept.water >= 0 and kept.toppled >= 0 and kept.camps >= 0
  }

  // A sound record is never hidden.
  claim if @best.get(level.key()) is some(kept) and kept.is_sound() { result == kept }

  found = try @best.get(level.key())
  if found.is_sound() { found } else { none }
}

fn Records.add(edit self, level: Level, latest: Score) {
  proved require latest.is_sound()

  // A score goes into its own level's record, and into no other.
  claim @of_level(level) == latest.best_with(old @of_level(level) else latest)

  // A record is flawless only if it was already, or this run was.
  claim (@of_level(level)?.is_flawless == true)
    == (latest.is_flawless or old @of_level(level)?.is_flawless == true)
  claim every other: Level {
    other == level or @of_level(other) == (old self).of_level(other)
  }

  @best[level.key()] = latest.best_with(@of_level(level) else latest)
}
