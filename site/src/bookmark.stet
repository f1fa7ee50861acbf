// What the browser remembers of each show, so that no tab loses a try or gives another.
import json { Json }
import ./chalk { Chalk, no_chalk }
import ./puzzle { ShowNumber, last_show }
import ./rail { Spot }
import ./scorecard { Tries, Try, act_count, first_tries }

const most_shows = 500

// Each show has its own key. A browser has no lock on its storage, so two tabs that saved one list
// of shows at the same moment could wipe out each other's tries.
const prefix = "junk-pile-tries/"

// This is how a show's `Tries` are stored, and no other file sees it. A show's number gives its
// heaps, so the marked spots are enough to work out the points again.
//
// The show that was tried last has the highest `turn`. A time wouldn't do, since clocks get reset.
data Bookmark { spots: Spots, turn: Int, chalks: List<Chalk> = [] }
Bookmark is Json { is_saved = true }

type Spots = List<Spot> where it.size <= act_count

fn Bookmark.new(tries: Tries, turn: Int) -> Bookmark {
  claim result.tries() == tries

  Bookmark { spots: tries.map(it => it.spot), turn, chalks: tries.map(it => it.chalk) }
}

// An earlier version saved no chalk.
fn Bookmark.tries(self) -> Tries {
  List.filled_by(@spots.size, i => Try { spot: @spots[i], chalk: @chalks.get(i) else no_chalk })
}

fn key_for(show: ShowNumber) -> Text { "{prefix}{show}" }

fn load(key: Str) -> Bookmark? { json.try_decode<Bookmark>(try Storage.get(:local, key)) }

// This asks the browser each time, since a tab that was asleep may not have heard of a try.
pub fn tries_of(show: ShowNumber) -> Tries { load(key_for(show))?.tries() else [] }

pub fn pick_new_show() -> ShowNumber {
  claim Storage.get(key: key_for(result)) returned none

  loop {
    show: ShowNumber = 1 + Random.below(last_show)
    if Storage.get(:local, key_for(show)) is none { return show }
  }
}

// Adds any tries that aren't remembered yet. Returns false if storage is full.
pub fn keep(show: ShowNumber, tries: Tries) -> Bool {
  // Whatever the caller has, a try that's remembered is never replaced or dropped, nor its chalk.
  claim before save(saved_show, bookmark) {
    last tries_of(saved_show) returned remembered and bookmark.tries().starts_with(remembered)
  }

  if tries.size <= tries_of(show).size { return true }
  others = newest_first().filter(((key, _)) => key != key_for(show))
  turn = (others.first()?.1 else 0) + 1
  if not save(show, Bookmark(first_tries(tries_of(show), tries), turn)) { return false }
  for i in most_shows - 1..others.size { _ = Storage.set(:local, others[i].0, none) }

  true
}

fn save(show: ShowNumber, bookmark: Bookmark) -> Bool {
  Storage.set(:local, key_for(show), json.encode(bookmark))
}

// The key and the turn of each show that's remembered.
fn newest_first() -> List<(Text, Int)> {
  keys = Storage.keys(:local).filter(key => key.starts_with(prefix))
  keys.filter_map(key => (copy key, (try load(key)).turn)).sorted_by(((_, turn)) => -turn)
}
