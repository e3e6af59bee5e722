// The best scores, which are kept in the browser.
import json { Json }
import storage
import ./level { Level }
import ./rules/score { Score }

data Records { best: Map<Text, Score> = Map() }
Records is Json

live saved = storage.slot("records", Records {})

pub fn best(level: Level) -> Score? { copy @saved.value.best.get(level.key()) }

pub fn save(level: Level, latest: Score) {
  key = level.key()
  @saved.change(it => it.best[key] = latest.best_with(it.best.get(key) else latest))
}
