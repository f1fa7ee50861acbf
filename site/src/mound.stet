// The sculpture rises from a mound of scrap on a cable drum. That casts a shadow too, as the hill
// that the dancer stands on.
import math { tau }
import random { Rng }
import vectors { vec2, vec3 }
import ./chance
import ./dancer { Dancer, ground }
import ./light { Light }
import ./pieces { Kind, Piece, Point, paint_for, square_to }

const drum_top = 42.0
const drum_radius = 60.0

const peak = 80.0
const attempts = 190

pub fn pile_up(figure: Dancer, light: Light, edit rng: Rng) -> List<Piece> {
  var heap = cable_drum()
  heap.push(pedestal(figure, light))
  for _ in 0..attempts {
    piece = toss(edit rng)
    if piece.corners().all(corner => is_out_of_the_way(corner, light)) { heap.push(piece) }
  }

  heap
}

// Where a piece's thread is tied. One that's lower than the mound's peak has no thread.
pub fn knot_on(piece: Piece) -> Point? {
  knot = piece.center()
  if knot.y >= peak { some(knot) } else { none }
}

// The mound must neither sink into the drum nor shade the dancer.
fn is_out_of_the_way(corner: Point, light: Light) -> Bool {
  corner.y > drum_top - 1.0 and light.cast(corner).y < ground
}

fn cable_drum() -> List<Piece> {
  [
    disc(0.0, 5.0, drum_radius),
    disc(5.0, drum_top - 5.0, 34.0),
    disc(drum_top - 5.0, drum_top, drum_radius),
  ]
}

fn disc(bottom: F64, top: F64, radius: F64) -> Piece {
  Piece.round(:drum, :oak, vec3(0.0, bottom, 0.0), vec3(0.0, top, 0.0), (radius, radius))
}

// An upturned bucket, whose shadow is under the dancer's foot.
fn pedestal(figure: Dancer, light: Light) -> Piece {
  top = light.ray_point(vec2(figure.foothold(), ground - 1.0), 0.0)
  Piece.round(:can, :tin, top - vec3(0.0, 20.0, 0.0), top, (9.5, 7.0))
}

// Drops a piece somewhere on a cone.
fn toss(edit rng: Rng) -> Piece {
  outward = rng.float().sqrt()
  center = flat_direction(edit rng) * (outward * (drum_radius - 10.0)) + vec3(
    0.0,
    drum_top + 3.0 + (peak - drum_top) * (1.05 - outward) * chance.between(0.5, 1.1, edit rng),
    0.0,
  )
  axis =
    (flat_direction(edit rng) + vec3(0.0, chance.within(0.8, edit rng), 0.0)).normalize_or_zero()
  kind = [Kind.pipe, :can, :board][rng.below(3)]
  paint = paint_for(kind, edit rng)
  size = chance.between(0.65, 1.1, edit rng)
  (half_length, width) = match kind {
    :pipe => (14.0, 1.7)
    :can => (5.5, 4.0)
    else => (13.0, 3.4)
  }

  half = axis * (half_length * size)
  widths = (width * size, width * size)
  if kind is :board {
    Piece.board(paint, center - half, center + half, square_to(axis), widths)
  } else {
    Piece.round(kind, paint, center - half, center + half, widths)
  }
}

fn flat_direction(edit rng: Rng) -> Point {
  angle = tau * rng.float()
  vec3(angle.cos(), 0.0, angle.sin())
}
