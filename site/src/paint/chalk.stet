// Paints the chalk over everything else, so that it shows behind other pieces too.
import browser
import vectors { Vec2, vec2 }
import ../angles { polar }
import ../camera { Area, Camera }
import ../outline { Outline }
import ../pieces { Piece }
import ../round { Round }
import ./sheet { Sheet }

const slate = "#101319"

// Each number has its own color, to tell the outlines apart where they meet.
const colors: List<Text> = ["#fff27a", "#7ff0ff", "#ffa8ec"]

// A number is written on a disc, and these are in pixels.
const disc_radius = 10.0
const disc_spacing = 24.0

const ring_gap = 5.0

// The numbers stay within `clear`, which is the part of the stage that has no words over it.
pub fn paint_chalk(sheet: Sheet, camera: Camera, round: Round, clear: Area) {
  chalked = round.chalk.numbered()
  outlines = chalked.map(((_, piece)) => camera.outline_of(round.puzzle.heap[piece]))
  discs = place_discs(outlines, clear)
  for i, (number, _) in chalked {
    draw_line(sheet, colors[number - 1], () => {
      sheet.trace(outlines[i].corners)
      sheet.trace_line(discs[i], outlines[i].nearest_on_edge(discs[i]))
    })
  }

  for i, (number, _) in chalked { paint_number(sheet, number, discs[i]) }
}

// A dashed ring goes round the piece that the keys have reached, clear of any chalk on it.
pub fn paint_ring(sheet: Sheet, camera: Camera, piece: Piece) {
  steps = List.filled_by(8, i => polar(F64(i) * 45.0, ring_gap))
  corners = camera.outline_of(piece).corners.flat_map(corner => steps.map(step => corner + step))
  sheet.pen.set_line_dash([6, 4])
  draw_line(sheet, "#ffffff", () => sheet.trace(Outline.around(corners).corners))
  sheet.pen.set_line_dash([])
}

// A dark edge lets a line show against any color.
fn draw_line(sheet: Sheet, color: Str, shapes: fn()) {
  sheet.stroke(slate, 4.5, shapes)
  sheet.stroke(color, 2.5, shapes)
}

fn paint_number(sheet: Sheet, number: Int, center: Vec2<F64>) {
  sheet.fill(slate, () => sheet.trace_circle(center, disc_radius + 1.0))
  sheet.fill(colors[number - 1], () => sheet.trace_circle(center, disc_radius))
  sheet.pen.font = "700 15px sans-serif"
  sheet.pen.text_align = :center
  sheet.pen.fill_style = slate
  sheet.pen.fill_text("{number}", center.x, center.y + 5.5)
}

// Each disc goes above its piece if there's room, and slides sideways if an earlier one is there.
fn place_discs(outlines: [Outline], clear: Area) -> List<Vec2<F64>> {
  inset = vec2(disc_spacing, disc_spacing) / 2.0
  room = Area { low: clear.low + inset, high: clear.high - inset }
  var discs = List<Vec2<F64>>()
  for outline in outlines {
    (low, high) = outline.bounds()
    (above, below) = (low.y - 1.5 * disc_radius, high.y + 1.5 * disc_radius)
    wanted =
      room.nearest(vec2((low.x + high.x) / 2.0, if above >= room.low.y { above } else { below }))

    // Two discs can take four of these places at most.
    places = [0.0, 1.0, -1.0, 2.0, -2.0, 3.0, -3.0, 4.0, -4.0].map(steps => {
      room.nearest(wanted + vec2(steps * (disc_spacing + 1.0), 0.0))
    })

    free = places.first_where(place => discs.all(disc => (disc - place).length() >= disc_spacing))
    discs.push(free else wanted)
  }

  discs
}
