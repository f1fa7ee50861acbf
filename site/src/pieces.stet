// A piece of scrap is a convex solid, made by joining the corners of two rims. The same corners
// are drawn on the stage and projected for the shadow.
import math { tau }
import random { Rng }
import vectors { Vec3, vec3 }

// A place in the studio, in centimeters from the floor under the heap. x goes right, y goes up,
// and z goes from the wall toward the lamp.
pub type Point = Vec3<F64>

pub table Kind | sides: Int {
  pipe         | 10
  can          | 14
  board        | 4
  drum         | 36
}

// Only an act's sights are red.
pub type Paint =
  | copper
  | brass
  | steel
  | rust
  | tin
  | teal
  | mustard
  | cream
  | pine
  | oak
  | slate
  | red

pub fn paint_for(kind: Kind, edit rng: Rng) -> Paint {
  choices: List<Paint> = match kind {
    :pipe => [:copper, :copper, :brass, :steel, :steel, :rust]
    :can => [:tin, :tin, :teal, :mustard, :cream, :rust]
    :board | :drum => [:pine, :pine, :oak, :oak, :slate, :teal]
  }

  choices[rng.below(choices.size)]
}

// Both rims go counterclockwise when they're seen from beyond the head.
pub data Piece { kind: Kind, paint: Paint, foot: List<Point>, head: List<Point> }

// A pipe, a can or a drum, with a radius for each end.
pub fn Piece.round(kind: Kind, paint: Paint, from: Point, to: Point, radii: (F64, F64)) -> Piece {
  axis = (to - from).normalize_or_zero()
  across = square_to(axis)
  up = axis.cross(across)
  spokes = List.filled_by(kind.sides, side => {
    angle = tau * F64(side) / F64(kind.sides)
    across * angle.cos() + up * angle.sin()
  })

  Piece {
    kind,
    paint,
    foot: spokes.map(spoke => from + spoke * radii.0),
    head: spokes.map(spoke => to + spoke * radii.1),
  }
}

const half_thickness = 0.6

// `across` is a unit vector along the board's width, which may differ from one end to the other.
pub fn Piece.board(
  paint: Paint,
  from: Point,
  to: Point,
  across: Point,
  half_widths: (F64, F64),
) -> Piece {
  up = (to - from).normalize_or_zero().cross(across) * half_thickness
  Piece {
    kind: :board,
    paint,
    foot: rectangle(from, across * half_widths.0, up),
    head: rectangle(to, across * half_widths.1, up),
  }
}

fn rectangle(center: Point, across: Point, up: Point) -> List<Point> {
  [center + across + up, center - across + up, center - across - up, center + across - up]
}

// A unit vector at a right angle to `axis`.
pub fn square_to(axis: Point) -> Point {
  other = if axis.y.abs() < 0.9 { vec3(0.0, 1.0, 0.0) } else { vec3(1.0, 0.0, 0.0) }
  axis.cross(other).normalize_or_zero()
}

pub fn Piece.describe(self) -> Text {
  "{if @paint is :rust { "rusty" } else { @paint.name }} {@kind.name}"
}

pub fn Piece.corners(self) -> List<Point> { @foot + @head }

pub fn Piece.center(self) -> Point { middle_of(@foot).mix(middle_of(@head), 0.5) }

pub fn middle_of(points: [Point]) -> Point {
  var total = vec3(0.0, 0.0, 0.0)
  for point in points { total += point }
  total / F64(points.size)
}

// The sides and then the two ends. Each face's corners go counterclockwise, seen from outside.
pub fn Piece.faces(self) -> List<List<Point>> {
  List.filled_by(@foot.size, side => @side(side)) + [@foot.reversed(), @head]
}

pub fn Piece.side(self, side: Int) -> List<Point> {
  next = (side + 1) % @foot.size
  [@foot[side], @foot[next], @head[next], @head[side]]
}

// The unit vector that points out of a face.
pub fn normal_of(face: [Point]) -> Point {
  (face[1] - face[0]).cross(face[2] - face[1]).normalize_or_zero()
}
