// What the browser remembers between visits.
import json { Json }
import storage

data Saved { best_total: Int = 0 }
Saved is Json

live saved = storage.slot("junk-pile", Saved {})

pub live best_total = @saved.value.best_total

pub fn note_total(total: Int) {
  @saved.change(it => it.best_total = max(it.best_total, total))
}
