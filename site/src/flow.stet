// The course of a show: trying a heap, going on to the next, looking again and starting anew.
import widgets/toasts
import ./acts { Act }
import ./address
import ./bookmark
import ./chalking
import ./game
import ./opening
import ./revealing
import ./saving
import ./scene { Scene }
import ./standings

// The link that this page opened at, until the player leaves its heap.
var followed = opening.start.followed

// The round in play is this show's, and its mark and chalk are on the card from when the lamp is
// lit. It's the card's latest, unless the show is over or a link led to it.
tested claim game.round.puzzle.show == standings.card.show

tested claim if game.phase is :studying | :pulling_back {
  standings.card.next_act() == game.round.puzzle.act
} else {
  standings.card.rounds.get(Int(game.round.puzzle.act)) is some(kept)
    and kept.mark == game.round.mark
    and kept.chalk == game.round.chalk
    and (standings.card.next_act() is none
      or standings.card.rounds.size == Int(game.round.puzzle.act) + 1
      or @followed?.act == game.round.puzzle.act)
}

// From a show's first try, history and bookmarks lead back to it.
task put_show_in_address {
  run while game.round.mark is not none or not standings.card.rounds.is_empty()

  if address.linked_show() != standings.card.show { address.use_plain_link(standings.card.show) }
}

pub fn switch_on() {
  if game.phase is not :studying or game.round.lamp is none { return }
  chalking.put_down()
  pass_over_tried_heaps()
  if standings.card.next_act() != game.round.puzzle.act {
    begin_next_act()
  } else if game.mark_try() {
    saving.save_new_try()
    revealing.play()
  }
}

pub fn go_on() {
  if game.phase is not :exploring { return }
  pass_over_tried_heaps()
  begin_next_act()
}

// Puts other tabs' tries on the card, and tells the player if one was at the heap that was due.
fn pass_over_tried_heaps() {
  was_due = standings.card.next_act()
  standings.give_way_to(bookmark.tries_of(standings.card.show))
  if was_due is some(due) and standings.card.next_act() != due {
    toasts.show("The {due.name}'s heap has been tried already, and the first try stands.")
  }
}

// Opens a copy of the act's round as the reveal left it. `go_on` leads back to the curtain call.
pub fn look_again(act: Act) {
  claim never uses Storage

  if game.phase is not :bowing { return }
  game.set_scene(Scene.after_reveal(standings.card.rounds[Int(act)]))
}

pub fn start_show() {
  // This comes first, since the last save may find a try that's overruled, and has to say so.
  standings.close_overruled_notice()
  saving.leave_show()

  // A reload shouldn't go back to the show that has ended.
  address.forget_show()
  standings.start_card(bookmark.pick_new_show())
  begin_next_act()
}

fn begin_next_act() {
  game.send_lamp_to.stop()
  if @followed.take() is not none { address.use_plain_link(standings.card.show) }
  game.set_scene(Scene.next_on(standings.card))
}
