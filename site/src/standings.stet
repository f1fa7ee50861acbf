// The scorecard of the show in play, which never changes a try without telling the player.
import widgets/toasts
import ./acts { Act }
import ./game
import ./opening
import ./puzzle { ShowNumber }
import ./round { Round }
import ./scorecard { Scorecard, Tries }

pub var card = opening.start.card

// Whether the show was over before this page opened.
pub var was_played_before = @card.next_act() is none

// The acts at which another tab's try has replaced this one's, until the player closes their
// notice.
var overruled = opening.start.overruled

pub fn start_card(show: ShowNumber) {
  @card = Scorecard(show)
  @was_played_before = false
}

pub fn record(round: Round) { @card.record(round) }

// Remembered tries take the place of this tab's own, on the card and on the stage.
pub fn give_way_to(remembered: Tries) {
  // No act's points change unless the notice names it.
  claim every i, before in old @card.rounds {
    @card.rounds[i].points() == before.points() or @overruled.has(Act.all[i])
  }

  acts = @card.merge(remembered)
  @overruled = Act.all.filter(act => acts.has(act) or @overruled.has(act))
  in_play = game.round.puzzle.act
  if acts.has(in_play) { game.replace_try(@card.rounds[Int(in_play)]) }
}

pub fn close_overruled_notice() { @overruled = [] }

// This stays until it's closed, since the player may be in the other tab when it appears.
task say_overruled {
  run while not @overruled.is_empty()
  restart on @overruled

  names = @overruled.map(act => "{act.name}'s")
  words = match names {
    [only] => "The {only} heap was tried in another tab, and that try stands."
    else => "The {names[..names.size - 1].join(", ")} and {names[names.size - 1]} heaps "
      + "were tried in another tab, and those tries stand."
  }

  _ = await toasts.show_with_button(words, "OK", duration: 0s)
  @overruled = []
}
