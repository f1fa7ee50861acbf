// Finds the piece that the player means.
import vectors { Vec2 }
import ./camera { Camera }
import ./chalk { takes_chalk }
import ./mound
import ./pieces { Piece }

// How many pixels a click may miss by.
const reach = 12.0

// The piece that's painted on top at a pixel, or else the nearest one within reach.
pub fn piece_at(heap: [Piece], camera: Camera, pixel: Vec2<F64>) -> Int? {
  top_first = camera.back_to_front(heap).reversed().filter(i => takes_chalk(heap[i]))
  gaps = top_first.map(i => (i, camera.outline_of(heap[i]).distance_to(pixel)))

  // The gap is 0 for each piece that covers the pixel, and the first of those wins.
  (nearest, gap) = try gaps.min_by(it => it.1)
  if gap <= reach { some(nearest) } else { none }
}

// The hanging pieces, from left to right by their middles.
pub fn hanging_in_order(heap: [Piece], camera: Camera) -> List<Int> {
  // The sculpture comes before the drum in a heap. Its foot may be too low to have a thread.
  drum = heap.find_where(piece => piece.kind is :drum) else panic("a heap has a drum")
  all = List.filled_by(heap.size, i => i)
  hanging = all.filter(i => i < drum or mound.knot_on(heap[i]) is not none)
  hanging.sorted_by(i => camera.project(heap[i].center()).x)
}

pub type Side = left | right

// The next piece to one side, going round at the ends. A first step starts from the other side.
pub fn next_to(order: [Int], piece: Int?, side: Side) -> Int {
  at = order.find_where(other => other == piece)
  match side {
    :right => order[((at else -1) + 1) % order.size]
    :left => order[((at else 0) - 1).floor_mod(order.size)]
  }
}
