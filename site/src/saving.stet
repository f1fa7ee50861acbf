// Saves this tab's tries, at once or when there's room, and settles which of them stand.
import widgets/toasts
import ./bookmark
import ./game
import ./preferences
import ./retry
import ./revealing
import ./scorecard { Scorecard }
import ./standings

// Whether this show has tries that there was no room to save.
var has_unsaved = false

pub fn save_new_try() {
  if save_and_settle() { return }
  @has_unsaved = true
  say_unsaved()
}

task save_when_there_is_room {
  run while @has_unsaved

  await retry.until_saved(() => save_and_settle())
}

// This is the last chance for the show's tries, but its total still counts without them. If they're
// lost, their notice stays.
pub fn leave_show() {
  if @has_unsaved and not save_and_settle() { settle(card_with_latest_try()) }
  @has_unsaved = false
}

// Returns false, and changes nothing, if storage is full.
fn save_and_settle() -> Bool {
  tried = card_with_latest_try()
  if not bookmark.keep(tried.show, tried.tries()) { return false }
  clear_unsaved()
  settle(tried)
  true
}

// A try is saved at once, though the card on show doesn't get it until the lamp is lit.
fn card_with_latest_try() -> Scorecard {
  var tried = standings.card
  tried.record(game.round)
  tried
}

// Finds which of this tab's tries stand, since another tab may have got there first, and acts on
// that: a try that's overruled has no more reveal, and a show that's over may set the best total.
fn settle(take tried: Scorecard) {
  remembered = bookmark.tries_of(tried.show)
  if tried.merge(remembered).has(game.round.puzzle.act) { revealing.skip() }

  // The other tab's tries at later heaps wait until the player asks for one.
  standings.give_way_to(copy remembered[..min(remembered.size, standings.card.rounds.size)])

  // A best total can't be taken back, which is why it waits until now.
  if tried.next_act() is none { preferences.note_total(tried.total()) }
}

// Each notice takes the last one's place, so that they don't pile up over the stage.
action say_unsaved() {
  restart if running

  words = "Your try couldn't be saved on this device."
  _ = await toasts.show_with_button(words, "Play on", kind: :error, duration: 0s)
}

fn clear_unsaved() {
  if @has_unsaved { say_unsaved.stop() }
  @has_unsaved = false
}
