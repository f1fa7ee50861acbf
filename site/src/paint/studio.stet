// Paints everything that's on the stage, from the back to the front.
import ../camera { Camera, Shot }
import ../light { position_of, rail_z, wall_z }
import ../round { Round }
import ./room { Room }
import ./scrap { Painter }
import ./shading { Lighting }
import ./sheet { Sheet }

pub fn paint_studio(sheet: Sheet, round: Round) {
  camera = Camera(Shot.close_up(position_of(round.eye)), sheet.size)
  room = Room { sheet, camera }
  painter = Painter { sheet, camera, lighting: Lighting { eye: camera.eye } }
  lamp = round.lamp.map(position_of)

  room.paint_wall()
  room.paint_mortar()
  room.paint_floor()
  room.darken_corners()
  if lamp is some(source) { room.paint_aim(source, (0.0, wall_z), 0.35) }
  painter.paint_all(round.puzzle.heap)
  if lamp is some(source) { room.paint_aim(source, (0.0, rail_z), 0.9) }
}
