// The state of play, and the only code that changes it.
import widgets/toasts
import ./acts { Act }
import ./address
import ./bookmark
import ./chalk { Chalk }
import ./chalking
import ./motion { animate }
import ./opening
import ./rail { Spot }
import ./round { Round }
import ./saving
import ./scene { Scene }
import ./sound
import ./standings

// The link that this page opened at, until the player leaves its heap.
var followed = opening.start.followed

pub var round = opening.start.scene.round
pub var phase = opening.start.scene.phase

// How far the camera has got with pulling back, or the lamp with lighting up, from 0 to 1.
var progress = 0.0

// How far the camera has pulled back, and how bright the lamp is, each from 0 to 1.
pub live pulled_back = match @phase {
  :studying | :bowing => 0.0
  :pulling_back => @progress
  :showing | :gathering | :exploring => 1.0
}

pub live glow = match @phase {
  :studying | :pulling_back | :bowing => 0.0
  :showing => @progress
  :gathering | :exploring => 1.0
}

// Whether the stage shows what the lit lamp sees, in place of the studio.
pub var is_through_lamp = opening.start.scene.is_through_lamp

tested claim if @is_through_lamp { @phase is :exploring }

// Until a round is marked, the player has only the close-up and a dark wall to go by.
tested claim if @round.mark is none { @phase is :studying and @pulled_back == 0.0 and @glow == 0.0 }

// The round in play is this show's, and its mark and chalk are on the card from when the lamp is
// lit. It's the card's latest, unless the show is over or a link led to it.
tested claim @round.puzzle.show == standings.card.show

tested claim if @phase is :studying | :pulling_back {
  standings.card.next_act() == @round.puzzle.act
} else {
  standings.card.rounds.get(Int(@round.puzzle.act)) is some(kept)
    and kept.mark == @round.mark
    and kept.chalk == @round.chalk
    and (standings.card.next_act() is none
      or standings.card.rounds.size == Int(@round.puzzle.act) + 1
      or @followed?.act == @round.puzzle.act)
}

pub live is_revealing = @phase is :pulling_back | :showing | :gathering
pub live is_lit = @phase is :showing | :gathering | :exploring

// The cells that the lamp's shadow darkens just now.
pub live shadow = if @is_lit and @round.lamp is some(spot) {
  some(@round.puzzle.shadow_from(spot))
} else {
  none
}

// From a show's first try, history and bookmarks lead back to it.
task put_show_in_address {
  run while @round.mark is not none or not standings.card.rounds.is_empty()

  if address.linked_show() != standings.card.show { address.use_plain_link(standings.card.show) }
}

pub fn go_on() {
  if @phase is not :exploring { return }
  pass_over_tried_heaps()
  begin_next_act()
}

// Opens a copy of the act's round as the reveal left it. `go_on` leads back to the curtain call.
pub fn look_again(act: Act) {
  claim never uses Storage

  if @phase is not :bowing { return }
  @round = standings.card.rounds[Int(act)]
  jump_to_answer()
}

// Puts other tabs' tries on the card, and tells the player if one was at the heap that was due.
fn pass_over_tried_heaps() {
  was_due = standings.card.next_act()
  standings.give_way_to(bookmark.tries_of(standings.card.show))
  if was_due is some(due) and standings.card.next_act() != due {
    toasts.show("The {due.name}'s heap has been tried already, and the first try stands.")
  }
}

// The verdict and the chalk become those of the try that stands, but the lamp stays put.
pub fn replace_try(take standing: Round) {
  standing.place_lamp(@round.lamp else panic("a marked round has a lamp"))
  @round = standing
}

pub fn start_show() {
  // This comes first, since the last save may find a try that's overruled, and has to say so.
  standings.close_overruled_notice()
  saving.leave_show()

  // A reload shouldn't go back to the show that has ended.
  address.forget_show()
  standings.start_card(bookmark.pick_new_show())
  begin_next_act()
}

fn begin_next_act() {
  if @followed.take() is not none { address.use_plain_link(standings.card.show) }
  set_scene(Scene.next_on(standings.card))
}

fn set_scene(take scene: Scene) {
  send_lamp_to.stop()
  @phase = scene.phase
  @is_through_lamp = scene.is_through_lamp
  @round = take scene.round
  motion.scroll_to_stage()
}

pub fn move_eye(right: Int, up: Int) {
  if @phase is :studying {
    @round.look_from(@round.eye.along + right, @round.eye.height + up)
  }
}

pub fn set_chalk(wanted: Chalk) { @round.set_chalk(wanted) }

pub fn move_lamp(right: Int, up: Int) {
  from = @round.lamp else rail.middle
  place_lamp(Spot.nearest(from.along + right, from.height + up))
}

pub fn place_lamp(spot: Spot) {
  if @is_revealing { return }
  send_lamp_to.stop()
  @round.place_lamp(spot)
}

pub action send_lamp_to(spot: Spot) {
  restart if running

  motion.scroll_to_stage()
  await glide(spot, 1.2 * glide_length(spot))
}

pub fn look_through_lamp(is_wanted: Bool) {
  if @phase is :exploring { @is_through_lamp = is_wanted }
}

pub fn switch_on() {
  if @phase is not :studying or @round.lamp is none { return }
  chalking.put_down()
  pass_over_tried_heaps()
  if standings.card.next_act() != @round.puzzle.act {
    begin_next_act()
  } else if @round.switch_on() {
    saving.save_new_try()
    play_reveal()
  }
}

action play_reveal() {
  restart if running

  @phase = :pulling_back
  @progress = 0.0
  motion.scroll_to_stage()
  await animate(if motion.is_reduced() { 0.0 } else { 1.4 }, it => @progress = it)
  await sleep(250ms)
  @phase = :showing
  @progress = 0.0
  sound.click_switch()
  standings.record(@round)

  // The verdict may push the buttons off a short window. If the page waited to scroll until one of
  // them took the focus, the dancer would jump just as she had gathered.
  Window.scroll_into_view("lamp-actions")
  motion.scroll_to_stage()
  await animate(0.25, it => @progress = it)
  await sleep(2s)
  @phase = :gathering
  seconds = 3.0 * glide_length(@round.puzzle.answer)
  sound.play_waltz(seconds)
  await glide(@round.puzzle.answer, seconds)
  end_reveal()
}

pub fn skip_reveal() {
  if not @is_revealing { return }
  play_reveal.stop()
  sound.hush()
  standings.record(@round)
  jump_to_answer()
}

fn jump_to_answer() {
  @round.place_lamp(@round.puzzle.answer)
  end_reveal()
}

// The focus goes to the next button now, which would scroll the page away from the dancer.
fn end_reveal() {
  @phase = :exploring
  motion.scroll_to_stage()
}

// How long a glide should take, compared with one of a meter. A longer one goes faster.
fn glide_length(to: Spot) -> F64 {
  from = @round.lamp else return 0.0
  (F64(to.along - from.along).hypot(F64(to.height - from.height)) / 100.0).sqrt()
}

fn glide(to: Spot, seconds: F64) {
  from = @round.lamp else return
  await animate(seconds, it => @round.place_lamp(from.toward(to, it)))
}
