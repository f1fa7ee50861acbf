// Paints the poster, and other pictures in its frame. The sheet has the poster's own proportions.
import browser
import math { pi }
import vectors { Vec2, vec2 }
import ../angles { polar }
import ../cells { Grid, cell_size, poster_height, poster_width }
import ../dancer { Dancer, Stroke }
import ../light { Light }
import ../pieces { Piece }
import ../scoring { CellKind, kind_of_cell }
import ./sheet { Sheet }

const paper = "#efe2c4"
const ink = "#1c1a20"
const sun = "#e2913c"

pub fn paint_dancer(sheet: Sheet, figure: Dancer) {
  use_poster_coordinates(sheet)
  sheet.fill(sun, () => sheet.trace_circle(vec2(0.0, 8.0), 39.0))
  sheet.stroke(paper, 0.7, () => {
    for ray in 0..24 {
      sheet.trace_line(vec2(0.0, 8.0), vec2(0.0, 8.0) + polar(F64(ray) * 15.0, 40.0))
    }
  })

  paint_figure(sheet, figure, ink)
}

// The pen has to be in the poster's coordinates.
pub fn paint_figure(sheet: Sheet, figure: Dancer, color: Str) {
  sheet.fill(color, () => {
    for stroke in figure.strokes { trace_stroke(sheet, stroke) }
  })
}

// The key under the chart has the same colors, in style.css.
table color_of(kind: CellKind) -> Str {
  :covered => ink
  :missed  => "#7fb0c4"
  :spilled => "#dc5430"
  :blank   => "#e8d9b7"
}

pub fn paint_cells(sheet: Sheet, poster: Grid, shadow: Grid) {
  use_poster_coordinates(sheet)
  side = cell_size * 0.9
  for cell, is_dancer in poster.is_dark {
    center = cells.center_of(cell)
    sheet.pen.fill_style = color_of(kind_of_cell(is_dancer, shadow.is_dark[cell]))
    sheet.pen.fill_rect(center.x - side / 2.0, center.y - side / 2.0, side, side)
  }
}

// A heap's shadow in a spotlight of its own.
pub fn paint_cameo(sheet: Sheet, heap: [Piece], light: Light) {
  // As on the wall, the shadow has every piece's outline, and no other shape.
  claim every piece in heap { Sheet.trace(sheet, light.shadow_of(piece).corners) called }
  claim before Sheet.trace(_, shape) {
    any piece in heap { identical(shape, light.shadow_of(piece).corners) }
  }

  use_poster_coordinates(sheet)
  pool = sheet.pen.create_radial_gradient(0, 4, 0, 0, 4, 76)
  pool.add_color_stop(0, "#fff3d2")
  pool.add_color_stop(0.55, "#fcdc9c")
  pool.add_color_stop(1, "#d88a3c")
  sheet.pen.fill_style = pool
  sheet.pen.fill_rect(-poster_width / 2.0, -poster_height / 2.0, poster_width, poster_height)
  sheet.fill(ink, () => {
    for piece in heap { sheet.trace(light.shadow_of(piece).corners) }
  })
}

// Also lays down the paper.
fn use_poster_coordinates(sheet: Sheet) {
  sheet.fill(paper, () => sheet.pen.rect(0, 0, sheet.size.x, sheet.size.y))
  sheet.pen.translate(sheet.size.x / 2.0, sheet.size.y / 2.0)
  sheet.pen.scale(sheet.size.x / poster_width, -sheet.size.y / poster_height)
}

fn trace_stroke(sheet: Sheet, stroke: Stroke) {
  line = stroke.to - stroke.from
  angle = line.y.atan2(line.x)
  start = stroke.from + vec2(-angle.sin(), angle.cos()) * stroke.from_radius
  sheet.pen.move_to(start.x, start.y)
  sheet.pen.arc(
    stroke.from.x,
    stroke.from.y,
    stroke.from_radius,
    angle + pi / 2.0,
    angle + pi * 1.5,
  )
  sheet.pen.arc(stroke.to.x, stroke.to.y, stroke.to_radius, angle - pi / 2.0, angle + pi / 2.0)
  sheet.pen.close_path()
}
