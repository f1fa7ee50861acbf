// The big picture of the studio, where dragging turns the heap.
import browser
import vectors { Vec2, vec2 }
import extra/gestures
import ./game
import ./paint/sheet { Sheet }
import ./paint/studio { paint_studio }

// How far the view moves, in centimeters, for a drag across the stage's shorter side.
const drag_reach = 190.0

pub view Stage() {
  var pointers = gestures.Pointers.new()

  // The view moves in whole centimeters, and this is what's left over from a drag.
  var slack: Vec2<F64> = vec2(0.0, 0.0)

  fn drag(event: PointerEvent) {
    motion = @pointers.move(event) else return
    moved = @slack + vec2(-motion.dx, motion.dy) * (drag_reach / min(event.width, event.height))
    whole = moved.map(F64.round)
    @slack = moved - whole
    eye = game.round.eye
    game.look_from(
      eye.along + whole.x.to_int_clamped(-500, 500),
      eye.height + whole.y.to_int_clamped(-500, 500),
    )
  }

  task paint {
    restart on sheet.resizes, game.round.eye, game.round.lamp, game.pulled_back, game.glow

    await next_draw()
    canvas = Sheet.open("stage") else return
    paint_studio(canvas, game.round, game.pulled_back, game.glow)
  }

  <canvas
    id="stage"
    role="img"
    aria-label="The heap. Your viewpoint is {game.round.eye.describe()}."
    on.mount={sheet.watch_size(element)}
    on.pointerdown={if event.button == 0 { @pointers.press(event) }}
    on.pointermove={drag(event)}
    on.pointerup={@pointers.lift(event)}
    on.pointercancel={@pointers.cancel(event)}
  ></canvas>
}
