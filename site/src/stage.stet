// The big picture, where a tap chalks a piece and a drag turns the heap, or later moves the lamp.
import browser
import vectors { Vec2, vec2 }
import ./camera { Area }
import ./chalking
import ./copying
import ./framing
import ./game
import ./link { Link }
import ./paint/chalk { paint_chalk, paint_ring }
import ./paint/lamp_view { paint_through_lamp }
import ./paint/sheet { Sheet }
import ./paint/studio { paint_studio }
import ./picking
import ./pointer { Presses }
import ./revealing
import ./round { Round }

// How far the view moves, in centimeters, for a drag across the stage's shorter side.
const drag_reach = 190.0

pub view Stage() {
  var presses = Presses()

  // The view moves in whole centimeters, and this is what's left over from a drag.
  var slack: Vec2<F64> = vec2(0.0, 0.0)

  live description = if game.is_through_lamp {
    "The heap as the lamp sees it, in front of the poster's dancer."
  } else if game.is_lit {
    "The lamp casts the heap's shadow on the wall."
  } else {
    "The heap. Your viewpoint is {game.round.eye.describe()}."
  }

  fn drag(event: PointerEvent) {
    if not pointer.is_down(event) { @presses.cancel(event) }
    motion = @presses.move(event) else return
    moved = @slack + vec2(motion.dx, -motion.dy) * (drag_reach / min(event.width, event.height))
    whole = moved.map(F64.round)
    @slack = moved - whole
    (right, up) = (whole.x.to_int_clamped(-500, 500), whole.y.to_int_clamped(-500, 500))

    // Pulling the heap's front to the right shows more of its left side.
    if game.phase is :studying { game.move_eye(-right, -up) } else { game.move_lamp(right, up) }
  }

  fn lift(event: PointerEvent) {
    pixel = @presses.lift(event) else return
    if game.phase is not :studying { return }
    close_up = framing.close_up_camera(game.round, vec2(event.width, event.height))
    chalking.toggle(picking.piece_at(game.round.puzzle.heap, close_up, pixel) else return)
  }

  task paint {
    restart on sheet.spoiled,
      game.round.puzzle.act,
      game.round.eye,
      game.round.lamp,
      game.round.chalk,
      game.round.mark,
      chalking.pointed,
      revealing.pulled_back,
      revealing.glow,
      game.is_through_lamp

    await next_draw()
    canvas = Sheet.open("stage") else return
    clear = clear_area()
    lens = if game.is_through_lamp and game.round.mark is not none {
      paint_through_lamp(canvas, game.round, clear)
    } else {
      paint_studio(canvas, game.round, revealing.pulled_back, revealing.glow, clear.low.y)
    }

    if chalking.pointed is some(piece) { paint_ring(canvas, lens, game.round.puzzle.heap[piece]) }

    paint_chalk(canvas, lens, game.round, clear)
  }

  <canvas
    id="stage"
    role="img"
    aria-label={@description}
    on.mount={sheet.watch(element)}
    on.pointerdown={if event.button == 0 { @presses.press(event) }}
    on.pointermove={drag(event)}
    on.pointerup={lift(event)}
    on.pointercancel={@presses.cancel(event)}
  ></canvas>

  if game.phase is :studying {
    <div class="notes">
      <p class="viewpoint">"Your viewpoint is {game.round.eye.describe()}."</p>
      <p class="chalked" aria-live="polite">{list_chalk(game.round)}</p>
      <p class="pointed" aria-live="polite">
        if chalking.pointed is some(piece) { "At the {game.round.puzzle.heap[piece].describe()}." }
      </p>
    </div>
  }

  // This is far from the other buttons, so that a double click on one of them can't land on it.
  if game.is_revealing {
    <button class="skip" on.click={revealing.skip()}>"Skip"</button>
  }

  // These are in the other corner, so that a double click on Skip can't land on them. They're
  // hidden during the reveal, but are already in place, so that the picture can leave room for
  // them.
  if game.phase is not :studying {
    <div class="view-tools" class.waiting={game.is_revealing}>
      <div class="segmented views" role="group" aria-label="View">
        <button aria-pressed={not game.is_through_lamp} on.click={game.look_through_lamp(false)}>
          "Studio"
        </button>
        <button aria-pressed={game.is_through_lamp} on.click={game.look_through_lamp(true)}>
          "Through the lamp"
        </button>
      </div>
      <button on.click={copy_view()}>"Copy this view"</button>
    </div>
  }
}

fn copy_view() {
  claim never uses Storage

  shown = Link {
    show: game.round.puzzle.show,
    act: game.round.puzzle.act,
    spot: game.round.lamp else panic("a marked round has a lamp"),
    is_through_lamp: game.is_through_lamp,
  }

  copying.copy_link(shown.query(), "Copied a link to this view.")
}

fn list_chalk(played: Round) -> Text {
  heap = played.puzzle.heap
  names = played.chalk.numbered().map(((number, piece)) => "{number} {heap[piece].describe()}")
  if names.is_empty() { "" } else { "Chalked: {names.join(", ")}." }
}

// The part of the stage that's below whatever is along its top, and above the caption. On a small
// screen the caption is off the stage.
fn clear_area() -> Area {
  whole = box_of("#stage") else panic("the stage is on the page")
  top = box_of(".notes, .view-tools")?.high.y else whole.low.y
  words = box_of(".caption") else panic("the caption is on the page")
  bottom = if words.low.x < whole.high.x { min(words.low.y, whole.high.y) } else { whole.high.y }
  Area { low: vec2(whole.low.x, top) - whole.low, high: vec2(whole.high.x, bottom) - whole.low }
}

fn box_of(selector: Str) -> Area? {
  box = (try document.query_selector(selector)).get_bounding_client_rect()
  Area { low: vec2(box.left, box.top), high: vec2(box.right, box.bottom) }
}
