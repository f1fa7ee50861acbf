// Plays the reveal, from when the lamp is switched on until it reaches the sculptor's spot.
import ./game
import ./motion { animate }
import ./scene { Phase, Scene }
import ./sound
import ./standings

// How far the camera has got with pulling back, or the lamp with lighting up, from 0 to 1.
var progress = 0.0

// How far the camera has pulled back, and how bright the lamp is, each from 0 to 1.
pub live pulled_back = match game.phase {
  :studying | :bowing => 0.0
  :pulling_back => @progress
  :showing | :gathering | :exploring => 1.0
}

pub live glow = match game.phase {
  :studying | :pulling_back | :bowing => 0.0
  :showing => @progress
  :gathering | :exploring => 1.0
}

// Until a round is marked, the player has only the close-up and a dark wall to go by.
tested claim if game.round.mark is none {
  game.phase is :studying and @pulled_back == 0.0 and @glow == 0.0
}

pub action play() {
  restart if running

  begin_part(:pulling_back)
  motion.scroll_to_stage()
  await animate(if motion.is_reduced() { 0.0 } else { 1.4 }, it => @progress = it)
  await sleep(250ms)

  begin_part(:showing)
  sound.click_switch()
  standings.record(game.round)

  // The verdict may push the buttons off a short window. If the page waited to scroll until one of
  // them took the focus, the dancer would jump just as she had gathered.
  Window.scroll_into_view("lamp-actions")
  motion.scroll_to_stage()
  await animate(0.25, it => @progress = it)
  await sleep(2s)

  begin_part(:gathering)
  seconds = 3.0 * game.glide_length(game.round.puzzle.answer)
  sound.play_waltz(seconds)
  await game.glide(game.round.puzzle.answer, seconds)

  // The focus goes to the next button now, which would scroll the page away from the dancer.
  game.set_phase(:exploring)
  motion.scroll_to_stage()
}

fn begin_part(part: Phase) {
  game.set_phase(part)
  @progress = 0.0
}

pub fn skip() {
  if not game.is_revealing { return }
  play.stop()
  sound.hush()
  standings.record(game.round)
  game.set_scene(Scene.after_reveal(game.round))
}
