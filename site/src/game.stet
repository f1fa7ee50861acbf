// The heap in play, and how its viewpoint and its lamp move.
import ./chalk { Chalk }
import ./motion { animate }
import ./opening
import ./rail { Spot }
import ./round { Round }
import ./scene { Phase, Scene }

pub var round = opening.start.scene.round
pub var phase = opening.start.scene.phase

// Whether the stage shows what the lit lamp sees, in place of the studio.
pub var is_through_lamp = opening.start.scene.is_through_lamp

tested claim if @is_through_lamp { @phase is :exploring }

pub live is_revealing = @phase is :pulling_back | :showing | :gathering
pub live is_lit = @phase is :showing | :gathering | :exploring

// The cells that the lamp's shadow darkens just now.
pub live shadow = if @is_lit and @round.lamp is some(spot) {
  some(@round.puzzle.shadow_from(spot))
} else {
  none
}

pub fn set_scene(take scene: Scene) {
  @phase = scene.phase
  @is_through_lamp = scene.is_through_lamp
  @round = take scene.round
  motion.scroll_to_stage()
}

// Only the reveal steps through the phases. Everything else sets a whole scene.
pub fn set_phase(next: Phase) { @phase = next }

pub fn set_chalk(wanted: Chalk) { @round.set_chalk(wanted) }

// Returns false if the lamp hasn't been placed, or is on already.
pub fn mark_try() -> Bool { @round.switch_on() }

// The verdict and the chalk become those of the try that stands, but the lamp stays put.
pub fn replace_try(take standing: Round) {
  standing.place_lamp(@round.lamp else panic("a marked round has a lamp"))
  @round = standing
}

pub fn move_eye(right: Int, up: Int) {
  if @phase is :studying {
    @round.look_from(@round.eye.along + right, @round.eye.height + up)
  }
}

pub fn move_lamp(right: Int, up: Int) {
  from = @round.lamp else rail.middle
  place_lamp(Spot.nearest(from.along + right, from.height + up))
}

pub fn place_lamp(spot: Spot) {
  if @is_revealing { return }
  send_lamp_to.stop()
  @round.place_lamp(spot)
}

pub action send_lamp_to(spot: Spot) {
  restart if running

  motion.scroll_to_stage()
  await glide(spot, 1.2 * glide_length(spot))
}

pub fn look_through_lamp(is_wanted: Bool) {
  if @phase is :exploring { @is_through_lamp = is_wanted }
}

// How long a glide should take, compared with one of a meter. A longer one goes faster.
pub fn glide_length(to: Spot) -> F64 {
  from = @round.lamp else return 0.0
  (F64(to.along - from.along).hypot(F64(to.height - from.height)) / 100.0).sqrt()
}

pub fn glide(to: Spot, seconds: F64) {
  from = @round.lamp else return
  await animate(seconds, it => @round.place_lamp(from.toward(to, it)))
}
