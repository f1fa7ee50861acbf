// What a tab remembers of its show, so that a reload neither loses a try nor gives another.
import json { Json }
import storage
import ./puzzle { ShowNumber }
import ./rail { Spot }
import ./scorecard { Scorecard, act_count }

// A show's number gives its heaps, so the marked spots are enough to work out the points again.
data Progress { show: ShowNumber, spots: List<Spot> } where spots.size <= act_count

Progress is Json

data Saved { progress: Progress? = none }
Saved is Json

// Each tab has its own, since two can play at once.
live saved = storage.slot("junk-pile-show", Saved {}, area: :session)

pub fn keep(card: Scorecard) {
  @saved.set(Saved { progress: Progress { show: card.show, spots: card.spots() } })
}

pub fn forget() { @saved.set(Saved {}) }

// This is none if no show was under way, or if a link names another.
pub fn resume(linked: ShowNumber?) -> Scorecard? {
  progress = try @saved.value.progress
  if linked is some(show) and show != progress.show { return none }
  Scorecard.replay(progress.show, progress.spots)
}
