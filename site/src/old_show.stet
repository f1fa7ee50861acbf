// This is only for old data. An earlier version kept one show for each tab, and a tab that has been
// open since then may still have it. Today's shows are all in bookmark.stet.
import json { Json }
import storage
import ./bookmark
import ./puzzle { ShowNumber }
import ./rail { Spot }
import ./retry
import ./scorecard { Scorecard, Tries, Try, act_count }

data OldShow { show: ShowNumber, spots: List<Spot> } where spots.size <= act_count

OldShow is Json

fn OldShow.tries(self) -> Tries { @spots.map(spot => Try { spot }) }

// Returns false if storage is full.
fn OldShow.save(self) -> Bool { bookmark.keep(@show, @tries()) }

data OldSlot { progress: OldShow? = none }
OldSlot is Json

live old_slot = storage.slot("junk-pile-show", OldSlot {}, area: :session)

task move_to_bookmarks {
  kept = @old_slot.value.progress else return
  if not kept.save() { await retry.until_saved(() => kept.save()) }
  @old_slot.set(OldSlot {})
}

// This is none if the tab has no old show, or if a link names another.
pub fn card_for(linked: ShowNumber?) -> Scorecard? {
  kept = try @old_slot.value.progress
  if linked is some(show) and show != kept.show { return none }
  Scorecard.replay(kept.show, kept.tries())
}
