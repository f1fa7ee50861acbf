// What the browser remembers between visits.
import json { Json }
import storage

data Saved { best_total: Int = 0, has_sound: Bool = true }
Saved is Json

live saved = storage.slot("junk-pile", Saved {})

pub live best_total = @saved.value.best_total
pub live has_sound = @saved.value.has_sound

pub fn set_sound(is_on: Bool) { @saved.change(it => it.has_sound = is_on) }

pub fn note_total(total: Int) {
  @saved.change(it => it.best_total = max(it.best_total, total))
}

// A tab that's frozen, or kept for the Back button, doesn't hear what others save.
task read_on_waking {
  loop {
    await Window.wait_for(["visibilitychange"])
    @saved.read_again()
  }
}
