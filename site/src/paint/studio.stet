// Paints everything that's on the stage, from the back to the front.
import ../camera { Camera }
import ../framing
import ../light { Light, rail_z, wall_z }
import ../rail
import ../round { Round }
import ./beam { Beam, lamp_parts }
import ./room { Room }
import ./scrap { Painter }
import ./shading { Lighting }
import ./sheet { Sheet }

// `pulled_back` and `glow` each go from 0 to 1 during the reveal. The dancer keeps out of the top
// `headroom` pixels. Returns the camera that it used.
pub fn paint_studio(
  sheet: Sheet,
  round: Round,
  pulled_back: F64,
  glow: F64,
  headroom: F64,
) -> Camera {
  // The heap is only seen through the shot for this round, which keeps off the winning direction.
  claim before Painter.paint(painter, _) {
    any framing.shot_for(framed, how_far) returned shot {
      identical(framed, round)
        and identical(how_far, pulled_back)
        and identical(painter.camera.eye, light.heap_center.mix(shot.viewpoint, shot.distance))
    }
  }

  // The pieces on display and the pieces that cast the shadow are both the round's whole heap.
  claim Painter.paint_all(_, round.puzzle.heap) called
  claim (glow > 0.0) == (Beam.paint_shadow called)
  claim before Beam.paint_shadow(caster, pieces) {
    identical(pieces, round.puzzle.heap)
      and (if round.lamp is some(spot) { identical(caster.light, Light.at(spot)) })
  }

  camera = Camera(framing.shot_for(round, pulled_back, sheet.size, headroom: headroom), sheet.size)
  lamp = Light.at(round.lamp else rail.middle)
  heap = round.puzzle.heap
  room = Room { sheet, camera }
  rays = Beam { sheet, camera, light: lamp, glow }
  lighting = Lighting { eye: camera.eye, lamp: lamp.source, glow }
  shows_aim = round.lamp is not none and glow == 0.0

  room.paint_wall()
  if glow > 0.0 {
    rays.paint_pool()
    rays.paint_shadow(heap)
  }

  room.paint_mortar()
  room.paint_floor()
  room.darken_corners(0.6 * (1.0 - pulled_back))
  if glow > 0.0 {
    rays.paint_bounce()
    rays.paint_haze()
  }

  if shows_aim { room.paint_aim(lamp.source, (0.0, wall_z), 0.35) }
  Painter { sheet, camera, lighting }.paint_all(heap)
  if shows_aim { room.paint_aim(lamp.source, (0.0, rail_z), 0.9) }

  // The lamp starts out beside the camera, and comes into view as that pulls back.
  if pulled_back > 0.2 {
    if glow > 0.0 { rays.paint_flare() }
    in_daylight = Painter { sheet, camera, lighting: Lighting { ..lighting, glow: 0.0 } }
    for part in lamp_parts(lamp.source) { in_daylight.paint(part) }
  }

  camera
}
