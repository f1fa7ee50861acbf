// A chart of the rail, as seen from behind the lamp. Pressing or dragging on it places the lamp.
import ./game
import ./pointer
import ./rail { Peephole, Spot }

// The drawing is in centimeters, with x along the rail and y down from `top`. The numbers for
// height take up its left edge.
const left = -238
const right = 216
const top = 186
const height = 186

fn y_of(spot: Spot) -> Int { top - spot.height }

fn spot_under(event: PointerEvent) -> Spot {
  scale = F64(right - left) / event.width
  across = (event.x * scale).round().to_int_clamped(-1000, 1000)
  down = (event.y * scale).round().to_int_clamped(-1000, 1000)
  Spot.nearest(left + across, top - down)
}

pub view Chart() {
  // The pointer that's holding the lamp.
  var holder: Int? = none

  fn grab(event: PointerEvent) {
    if event.button != 0 { return }
    @holder = event.id
    game.place_lamp(spot_under(event))
  }

  fn drag(event: PointerEvent) {
    if @holder != event.id { return }
    if pointer.is_down(event) { game.place_lamp(spot_under(event)) } else { @holder = none }
  }

  <svg
    class="chart"
    viewBox="{left} 0 {right - left} {height}"
    role="img"
    aria-label="The lamp's rail"
    on.pointerdown={grab(event)}
    on.pointermove={drag(event)}
    on.pointerup={if @holder == event.id { @holder = none }}
    on.pointercancel={@holder = none}
  >
    <Ruler/>
    <Viewpoint peephole={game.round.puzzle.act.peephole()} eye={game.round.eye}/>
    if game.round.lamp is some(lamp) {
      <Lamp spot={lamp}/>
      if game.round.mark is some(mark) and game.phase is :gathering | :exploring {
        <Pins guess={mark.spot} answer={game.round.puzzle.answer} lamp={lamp}/>
      }
    }
  </svg>
}

const track = 162

// How far the lamp's head and foot reach from its pole, with a little to spare.
const lamp_reach = 13

view Ruler() {
  <g class="ruler">
    <rect
      x={-rail.rail_end}
      y={top - rail.highest}
      width={2 * rail.rail_end}
      height={rail.highest - rail.lowest}
      rx="4"
    />
    for along in -150..=150 by 50 {
      <path d="M{along} {top - rail.highest}V{top - rail.lowest}"/>
    }
    for level in [55, 105, 155] {
      <path d="M{-rail.rail_end} {top - level}H{rail.rail_end}"/>
      <text class="level" x={-rail.rail_end - lamp_reach} y={top - level + 5}>"{level}"</text>
    }
    <path class="track" d="M{-rail.rail_end - 8} {track}H{rail.rail_end + 8}"/>
    for along in -200..=200 by 100 { <text x={along} y={track + 18}>"{along.abs()}"</text> }
  </g>
}

view Viewpoint(peephole: Peephole, eye: Spot) {
  box_top = y_of(rail.middle) - peephole.half_height

  <g class="peephole">
    <rect
      x={-peephole.half_width}
      y={box_top}
      width={2 * peephole.half_width}
      height={2 * peephole.half_height}
      rx="3"
    />
    <text x="0" y={box_top - 9}>"your view"</text>
    <g class="eye" transform="translate({eye.along} {y_of(eye)})">
      <path d="M-10 0Q0 -11 10 0Q0 11 -10 0Z"/>
      <circle r="3"/>
    </g>
  </g>
}

// A label's `half_width` allows for a wide font.
table Owner | label: Str   | half_width: Int {
  player    | "yours"      | 21
  sculptor  | "sculptor's" | 35
}

// The higher pin has its label above it and the lower one below, so that they never collide.
view Pins(guess: Spot, answer: Spot, lamp: Spot) {
  <path class="miss" d="M{guess.along} {y_of(guess)}L{answer.along} {y_of(answer)}"/>
  <Pin spot={guess} owner={:player} is_above={guess.height > answer.height} lamp={lamp}/>
  <Pin spot={answer} owner={:sculptor} is_above={guess.height <= answer.height} lamp={lamp}/>
}

view Pin(spot: Spot, owner: Owner, is_above: Bool, lamp: Spot) {
  baseline = max(y_of(spot) + (if is_above { -16 } else { 25 }), 10)

  <g class="pin">
    <circle cx={spot.along} cy={y_of(spot)} r="4"/>
    <text x={label_middle(spot, owner, baseline, lamp)} y={baseline}>{owner.label}</text>
  </g>
}

// A label is in line with its pin, unless the lamp is in the way. Then it steps aside.
fn label_middle(pin: Spot, owner: Owner, baseline: Int, lamp: Spot) -> Int {
  claim left + owner.half_width <= result <= right - owner.half_width
  claim (result - lamp.along).abs() >= owner.half_width + lamp_reach
    or baseline <= y_of(lamp) - lamp_reach - 3

  (least, most) = (-rail.rail_end - lamp_reach + owner.half_width, right - owner.half_width)
  in_line = pin.along.clamp(least, most)
  gap = owner.half_width + lamp_reach
  is_over_lamp = baseline + 3 <= y_of(lamp) - lamp_reach
  if is_over_lamp or (in_line - lamp.along).abs() >= gap { return in_line }
  goes_left = lamp.along + gap > most or (pin.along < lamp.along and lamp.along - gap >= least)
  if goes_left { lamp.along - gap } else { lamp.along + gap }
}

view Lamp(spot: Spot) {
  drop = track - y_of(spot)

  <g class="lamp" class.lit={game.is_lit} transform="translate({spot.along} {y_of(spot)})">
    <path d="M0 0V{drop - 3}m-9 0h18"/>
    <circle r="10"/>
    <circle class="bulb" r="5"/>
  </g>
}
