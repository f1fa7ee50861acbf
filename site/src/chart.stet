// A chart of the rail, as seen from behind the lamp. Pressing or dragging on it places the lamp.
import ./game
import ./pointer
import ./rail { Peephole, Spot }

// The drawing is in centimeters, with x along the rail and y down from `top`.
const half_width = 216
const top = 186
const height = 186

fn y_of(spot: Spot) -> Int { top - spot.height }

fn spot_under(event: PointerEvent) -> Spot {
  scale = F64(2 * half_width) / event.width
  across = (event.x * scale).round().to_int_clamped(-1000, 1000)
  down = (event.y * scale).round().to_int_clamped(-1000, 1000)
  Spot.nearest(across - half_width, top - down)
}

pub view Chart() {
  // The pointer that's holding the lamp.
  var holder: Int? = none

  fn grab(event: PointerEvent) {
    if event.button != 0 { return }
    @holder = event.id
    game.place_lamp(spot_under(event))
  }

  fn drag(event: PointerEvent) {
    if @holder != event.id { return }
    if pointer.is_down(event) { game.place_lamp(spot_under(event)) } else { @holder = none }
  }

  <svg
    class="chart"
    viewBox="{-half_width} 0 {2 * half_width} {height}"
    role="img"
    aria-label="The lamp's rail"
    on.pointerdown={grab(event)}
    on.pointermove={drag(event)}
    on.pointerup={if @holder == event.id { @holder = none }}
    on.pointercancel={@holder = none}
  >
    <Ruler/>
    <Viewpoint peephole={game.round.puzzle.act.peephole()} eye={game.round.eye}/>
    if game.round.lamp is some(spot) { <Lamp spot={spot}/> }
    if game.round.mark is some(mark) and game.phase is :gathering | :exploring {
      <Pins guess={mark.spot} answer={game.round.puzzle.answer}/>
    }
  </svg>
}

const track = 162

view Ruler() {
  <g class="ruler">
    <rect
      x={-rail.rail_end}
      y={top - rail.highest}
      width={2 * rail.rail_end}
      height={rail.highest - rail.lowest}
      rx="4"
    />
    for along in -150..=150 by 50 {
      <path d="M{along} {top - rail.highest}V{top - rail.lowest}"/>
    }
    for level in [55, 105, 155] { <path d="M{-rail.rail_end} {top - level}H{rail.rail_end}"/> }
    <path class="track" d="M{-rail.rail_end - 8} {track}H{rail.rail_end + 8}"/>
    for along in -200..=200 by 100 { <text x={along} y={track + 18}>"{along.abs()}"</text> }
  </g>
}

view Viewpoint(peephole: Peephole, eye: Spot) {
  box_top = y_of(rail.middle) - peephole.half_height

  <g class="peephole">
    <rect
      x={-peephole.half_width}
      y={box_top}
      width={2 * peephole.half_width}
      height={2 * peephole.half_height}
      rx="3"
    />
    <text x="0" y={box_top - 9}>"your view"</text>
    <g class="eye" transform="translate({eye.along} {y_of(eye)})">
      <path d="M-10 0Q0 -11 10 0Q0 11 -10 0Z"/>
      <circle r="3"/>
    </g>
  </g>
}

// The higher pin has its label above it and the lower one below, so that they never collide.
view Pins(guess: Spot, answer: Spot) {
  <path class="miss" d="M{guess.along} {y_of(guess)}L{answer.along} {y_of(answer)}"/>
  <Pin spot={guess} label="yours" is_above={guess.height > answer.height}/>
  <Pin spot={answer} label="sculptor's" is_above={guess.height <= answer.height}/>
}

view Pin(spot: Spot, label: Str, is_above: Bool) {
  <g class="pin">
    <circle cx={spot.along} cy={y_of(spot)} r="4"/>
    <text
      x={spot.along.clamp(-185, 185)}
      y={max(y_of(spot) + (if is_above { -16 } else { 25 }), 10)}
    >
      {label}
    </text>
  </g>
}

view Lamp(spot: Spot) {
  drop = track - y_of(spot)

  <g class="lamp" class.lit={game.is_lit} transform="translate({spot.along} {y_of(spot)})">
    <path d="M0 0V{drop - 3}m-9 0h18"/>
    <circle r="10"/>
    <circle class="bulb" r="5"/>
  </g>
}
