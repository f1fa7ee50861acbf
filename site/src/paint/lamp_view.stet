// Paints the heap as the lit lamp sees it, in front of the poster's dancer.
import browser
import ../camera { Area, Camera }
import ../light { Light, heap_center }
import ../round { Round }
import ./beam { Beam }
import ./bill
import ./room { Room }
import ./scrap { Painter }
import ./shading { Lighting }
import ./sheet { Sheet }

const pale = "#dce8f4"

// The dancer fits within `clear`. Returns the camera that it used.
pub fn paint_through_lamp(sheet: Sheet, round: Round, clear: Area) -> Camera {
  // The lamp can stand on the winning spot, so no caller may show this before the try.
  proved require round.mark is not none

  // The round's whole heap is seen from just where its lamp stands, and cut to that lamp's shadow.
  claim Painter.paint_all(_, round.puzzle.heap) called and Beam.paint_shadow called
  claim before Painter.paint(painter, _) {
    round.lamp is some(spot) and identical(painter.camera.eye, Light.at(spot).source)
  }

  claim before Beam.paint_shadow(caster, pieces) {
    identical(pieces, round.puzzle.heap)
      and identical(caster.camera.eye, caster.light.source)
      and round.lamp is some(spot)
      and identical(caster.light, Light.at(spot))
  }

  lamp = Light.at(round.lamp else panic("a marked round has a lamp"))
  camera = Camera.through(lamp.source, clear)
  lighting = Lighting { eye: lamp.source, lamp: lamp.source, glow: 1.0 }

  // From here each piece is exactly in front of its shadow. The pieces are painted only on that,
  // so that neither their ink nor their threads can hide a cell that isn't scored.
  Beam { sheet, camera, light: lamp, glow: 1.0 }.paint_shadow(round.puzzle.heap)
  sheet.pen.global_composite_operation = :source_atop
  Painter { sheet, camera, lighting }.paint_all(round.puzzle.heap)

  // Each of these goes behind what's there already.
  sheet.pen.global_composite_operation = :destination_over
  (center, scale) = (camera.project(heap_center), camera.scale_at(heap_center))
  sheet.pen.save()
  sheet.pen.transform(scale, 0, 0, -scale, center.x, center.y)
  bill.paint_figure(sheet, round.puzzle.dancer, pale)
  sheet.pen.restore()
  Room { sheet, camera }.paint_wall()
  sheet.pen.global_composite_operation = :source_over
  camera
}
