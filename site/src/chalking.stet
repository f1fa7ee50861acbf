// Chalking the pieces of the heap in play, by the pointer or by the keys.
import vectors { vec2 }
import widgets/toasts
import ./chalk { no_chalk }
import ./framing
import ./game
import ./picking { Side }

// The piece that the keys have stepped to, while the heap is being studied.
pub var pointed: Int? = none

pub fn point_to_next(side: Side) {
  if game.phase is not :studying { return }

  // The pieces are in the same order on a stage of any size.
  close_up = framing.close_up_camera(game.round, vec2(1.0, 1.0))
  @pointed =
    picking.next_to(picking.hanging_in_order(game.round.puzzle.heap, close_up), @pointed, side)
}

pub fn toggle(piece: Int) {
  if game.phase is not :studying { return }
  if @pointed != piece { @pointed = none }
  toggled = game.round.chalk.toggled(piece) else return say_used_up()
  say_used_up.stop()
  game.set_chalk(toggled)
}

pub fn rub_out() {
  put_down()
  game.set_chalk(no_chalk)
}

pub fn put_down() {
  @pointed = none
  say_used_up.stop()
}

action say_used_up() {
  restart if running

  words = "Only three pieces can be chalked. Rub one out first."
  _ = await toasts.show_with_button(words, "OK", duration: 5s)
}
