// What the browser remembers between visits.
import json { Json }
import storage
import ./retry

data Preferences { best_total: Int = 0, has_sound: Bool = true }
Preferences is Json

const storage_key = "junk-pile"

live saved = storage.slot(storage_key, Preferences {})

// The player's choice, while there's no room to save it.
var unsaved_sound: Bool? = none

pub live best_total = @saved.value.best_total
pub live has_sound = @saved.value.has_sound

pub fn set_sound(is_on: Bool) {
  @saved.change(it => it.has_sound = is_on)
  @unsaved_sound = if @saved.has_failed { some(is_on) } else { none }
}

pub fn note_total(total: Int) {
  @saved.change(it => it.best_total = max(it.best_total, total))
  if not @saved.has_failed { @unsaved_sound = none }
}

task save_when_there_is_room {
  run while @saved.has_failed

  await retry.until_saved(() => merge_and_save())
}

// Once a save has failed, the slot neither takes another tab's value nor changes it. So this merges
// the two itself. Returns false if storage is still full.
fn merge_and_save() -> Bool {
  newest = json.try_decode<Preferences>(Storage.get(:local, storage_key) else "")
    else Preferences {}
  @saved.set(Preferences {
    best_total: max(@best_total, newest.best_total),
    has_sound: @unsaved_sound else newest.has_sound,
  })

  if @saved.has_failed { return false }
  @unsaved_sound = none
  true
}

// A tab that's frozen, or kept for the Back button, doesn't hear what others save.
task read_on_waking {
  loop {
    await Window.wait_for(["visibilitychange"])
    @saved.read_again()
  }
}
