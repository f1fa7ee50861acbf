// Paints the heap's pieces, from the farthest to the nearest.
import browser
import vectors { Vec2 }
import ../camera { Camera }
import ../mound
import ../pieces { Piece, Point, middle_of, normal_of }
import ./shading { Color, Lighting, color_of, css }
import ./sheet { Sheet }

const ceiling = 560.0
const ink = "rgb(10 12 16 / 0.75)"

pub data Painter { sheet: Sheet, camera: Camera, lighting: Lighting }

pub fn Painter.paint_all(self, heap: [Piece]) {
  // Every piece is on display, and nothing else is.
  claim every piece in heap { Painter.paint(self, piece) called }
  claim before Painter.paint(_, painted) {
    any piece in heap { identical(piece, painted) }
  }

  @paint_threads(heap)
  order = @camera.back_to_front(heap)
  for at, i in order {
    invariant every j in 0..at { Painter.paint(self, heap[order[j]]) called }

    @paint(heap[i])
  }
}

// The sculpture hangs from the ceiling on threads, which are too fine to cast a shadow.
fn Painter.paint_threads(self, heap: [Piece]) {
  @sheet.stroke("rgb(200 215 235 / 0.07)", 0.7, () => {
    for piece in heap {
      knot = mound.knot_on(piece) else continue
      @sheet.trace_line(@camera.project(knot), @camera.project(Point { ..knot, y: ceiling }))
    }
  })
}

pub fn Painter.paint(self, piece: Piece) {
  outline = @camera.outline_of(piece).corners
  @sheet.stroke(ink, @camera.scale_at(piece.center()) * 0.45, () => @sheet.trace(outline))
  if piece.kind is :board { @paint_board(piece) } else { @paint_round(piece, outline) }
}

fn Painter.on_screen(self, points: [Point]) -> List<Vec2<F64>> {
  points.map(point => @camera.project(point))
}

fn Painter.can_see(self, face: [Point]) -> Bool { normal_of(face).dot(@camera.eye - face[0]) > 0.0 }

fn Painter.fill_face(self, face: [Point], color: Color, gloss: F64) {
  shade = @lighting.shade(color, middle_of(face), normal_of(face), gloss)
  @sheet.fill(css(shade), () => @sheet.trace(@on_screen(face)))
}

fn Painter.paint_board(self, board: Piece) {
  for i, face in board.faces() {
    if not @can_see(face) { continue }
    @fill_face(face, color_of(board.paint), 0.1)
    if i is 0 | 2 { @paint_grain(face) }
  }
}

// Gives a board's broad face some grain, and a nail hole at each end.
fn Painter.paint_grain(self, face: [Point]) {
  scale = @camera.scale_at(face[0])
  @sheet.stroke("rgb(30 16 6 / 0.28)", scale * 0.18, () => {
    @sheet.trace_line(@on_face(face, 0.25, 0.0), @on_face(face, 0.32, 0.8))
    @sheet.trace_line(@on_face(face, 0.58, 0.25), @on_face(face, 0.52, 1.0))
    @sheet.trace_line(@on_face(face, 0.8, 0.0), @on_face(face, 0.78, 0.6))
  })

  @sheet.fill("rgb(16 10 6 / 0.6)", () => {
    @sheet.trace_circle(@on_face(face, 0.5, 0.1), scale * 0.3)
    @sheet.trace_circle(@on_face(face, 0.4, 0.9), scale * 0.3)
  })
}

fn Painter.on_face(self, face: [Point], across: F64, along: F64) -> Vec2<F64> {
  @camera.project(face[0].mix(face[1], across).mix(face[3].mix(face[2], across), along))
}

fn Painter.paint_round(self, piece: Piece, outline: [Vec2<F64>]) {
  color = color_of(piece.paint)
  @sheet.pen.begin_path()
  @sheet.trace(outline)
  match piece.kind {
    :can => {
      @fill_curved(piece, if piece.paint is :red { color } else { color_of(:tin) }, 1.0)
      @paint_band(piece, 0.14, 0.86, color)
    }
    :pipe => {
      @fill_curved(piece, color, 1.0)
      @paint_band(piece, 0.8, 0.92, color * 0.62)
    }
    else => @fill_curved(piece, color * 0.7, 0.1)
  }

  for end in [piece.foot.reversed(), piece.head] {
    if @can_see(end) { @paint_end(piece, end) }
  }
}

// A can's label or a pipe's collar, between two fractions of its length.
fn Painter.paint_band(self, piece: Piece, from: F64, to: F64, color: Color) {
  @sheet.pen.begin_path()
  for side in 0..piece.kind.sides {
    face = piece.side(side)
    if not @can_see(face) { continue }
    @sheet.trace([
      @on_face(face, 0.0, from),
      @on_face(face, 1.0, from),
      @on_face(face, 1.0, to),
      @on_face(face, 0.0, to),
    ])
  }

  @fill_curved(piece, color, 0.5)
}

// Fills the path with a gradient that runs around the piece, so that its flat sides look round.
fn Painter.fill_curved(self, piece: Piece, color: Color, gloss: F64) {
  center = piece.center()
  axis = (piece.head[0] - piece.foot[0]).normalize_or_zero()
  broadside = axis.cross(@camera.eye - center).normalize_or_zero()
  facing = broadside.cross(axis)
  radius = (piece.foot[0].mix(piece.head[0], 0.5) - center).length()
  left = @camera.project(center - broadside * radius)
  far_side = @camera.project(center + broadside * radius)

  // The view through the lamp is slanted, but the gradient has to run straight across the piece.
  lengthwise = (@camera.project(center + axis) - @camera.project(center)).normalize_or_zero()
  right = far_side - lengthwise * (far_side - left).dot(lengthwise)
  gradient = @sheet.pen.create_linear_gradient(left.x, left.y, right.x, right.y)
  for across in [-1.0, -0.7, -0.35, 0.0, 0.35, 0.7, 1.0] {
    normal = broadside * across + facing * (1.0 - across * across).sqrt()
    gradient.add_color_stop(
      (across + 1.0) / 2.0,
      css(@lighting.shade(color, center, normal, gloss)),
    )
  }

  @sheet.pen.fill_style = gradient
  @sheet.pen.fill()
}

// A pipe's end is open, and a can's has a lid.
fn Painter.paint_end(self, piece: Piece, end: [Point]) {
  is_bare_tin = piece.kind is :can and piece.paint is not :red
  color = color_of(if is_bare_tin { :tin } else { piece.paint })
  center = middle_of(end)
  (inset, darkness) = match piece.kind {
    :pipe => (0.7, 0.15)
    :can => (0.82, 0.78)
    else => (0.94, 0.7)
  }

  @fill_face(end, color, 0.3)
  @fill_face(end.map(corner => center.mix(corner, inset)), color * darkness, 0.0)
}
