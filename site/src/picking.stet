// Finds the piece that the player means.
import vectors { Vec2 }
import ./camera { Camera }
import ./chalk { takes_chalk }
import ./pieces { Piece }

// How many pixels a click may miss by.
const reach = 12.0

// The piece that's painted on top at a pixel, or else the nearest one within reach.
pub fn piece_at(heap: [Piece], camera: Camera, pixel: Vec2<F64>) -> Int? {
  top_first = camera.back_to_front(heap).reversed().filter(i => takes_chalk(heap[i]))
  gaps = top_first.map(i => (i, camera.outline_of(heap[i]).distance_to(pixel)))

  // The gap is 0 for each piece that covers the pixel, and the first of those wins.
  (nearest, gap) = try gaps.min_by(it => it.1)
  if gap <= reach { some(nearest) } else { none }
}
