// The best scores, which are kept in the browser.
import json { Json }
import storage
import ./level { Level }
import ./rules/score { Score }

data Records { best: Map<Text, Score> = Map() }
Records is Json

live saved = storage.slot("records", Records {})

pub fn best(level: Level) -> Score? { @saved.value.of_level(level) }

pub fn save(level: Level, latest: Score) { @saved.change(it => it.add(level, latest)) }

fn Records.of_level(self, level: Level) -> Score? {
  // Whatever was saved, nobody is shown or has to beat a figure that no run could earn.
  claim if result is some(kept) {
    kept.tenths >= 0 and kept.water >= 0 and kept.toppled >= 0 and kept.camps >= 0
  }

  copy @best.get(level.key())
}

fn Records.add(edit self, level: Level, latest: Score) {
  // A score goes into its own level's record, and into no other.
  claim @of_level(level) == latest.best_with(old @of_level(level) else latest)

  // A record is flawless only if it was already, or this run was.
  claim (@of_level(level)?.is_flawless == true)
    == (latest.is_flawless or old @of_level(level)?.is_flawless == true)
  claim every other: Level {
    other == level or @of_level(other) == (old self).of_level(other)
  }

  @best[level.key()] = latest.best_with(@of_level(level) else latest)
}
