import vectors { vec2 }
import ./acts { Act }
import ./helpers { camera_at }
import ./puzzle { Puzzle, ShowNumber }
import ./rail { Spot }
import ./ray_model { blocks, lamp_at, wall_point }

fn opening_piece(heap: [Piece], x: F64, y: F64) -> Int? {
  piece_at(heap, camera_at(rail.middle), vec2(x, y))
}

test "a click takes the piece on top, and not the one behind it" {
  heap = Puzzle(412, :premiere).heap
  pipe = heap[opening_piece(heap, 433.0, 143.0) else panic("it missed")]
  expect pipe.kind is :pipe and pipe.paint is :copper
  expect heap.any(piece => {
    piece.kind is :can and camera_at(rail.middle).outline_of(piece).covers(vec2(433.0, 143.0))
  })
}

test "a click that misses takes the nearest piece within 12 pixels" {
  heap = Puzzle(412, :rehearsal).heap
  pipe = opening_piece(heap, 688.0, 141.0) else panic("it missed")
  corners = camera_at(rail.middle).outline_of(heap[pipe]).corners
  tip = corners.max_by(corner => corner.x) else panic("it has no outline")
  expect opening_piece(heap, tip.x + 11.9, tip.y) == pipe
  expect opening_piece(heap, tip.x + 12.1, tip.y) is none
}

test "a click on the drum takes nothing" {
  heap = Puzzle(412, :rehearsal).heap
  lens = camera_at(rail.middle)
  expect heap.any(
    piece => piece.kind is :drum and lens.outline_of(piece).covers(vec2(180.0, 740.0))
  )
  expect opening_piece(heap, 180.0, 740.0) is none
}

test "of the pieces that a ray meets, a click takes the one whose middle is nearest" {
  heap = Puzzle(each(7, 412), :premiere).heap
  eye = each(rail.middle, Spot { along: -60, height: 135 })
  var overlaps = 0
  for step in 0..40 {
    beyond = wall_point(eye, vec2(F64(step % 5 * 7 - 14), F64(step * 3 - 70)))
    met = heap.filter(piece => piece.kind is not :drum and blocks(piece, lamp_at(eye), beyond))
    front = met.min_by(piece => (piece.center() - lamp_at(eye)).length()) else continue
    taken = piece_at(heap, camera_at(eye), camera_at(eye).project(beyond)) else panic("it missed")
    expect heap[taken] == front
    if met.size > 1 { overlaps += 1 }
  }

  expect overlaps >= 5
}

test "the keys reach every piece that hangs, from left to right" (
  show: ShowNumber,
  act: Act,
  eye: Spot,
) {
  heap = Puzzle(show, act).heap
  lens = camera_at(act.peephole().nearest(eye.along, eye.height))
  order = hanging_in_order(heap, lens)
  for i, piece in heap {
    is_sculpture = heap[..=i].all(other => other.kind is not :drum)
    expect order.count(it => it == i)
      == (if is_sculpture or piece.center().y >= 80.0 { 1 } else { 0 })
  }

  across = order.map(i => lens.project(heap[i].center()).x)
  expect across == across.sorted()
}

const starts: List<Int?> = [none, 8, 3, 5]

expect starts.map(piece => next_to([8, 3, 5], piece, :right)) == [8, 3, 5, 8]
expect starts.map(piece => next_to([8, 3, 5], piece, :left)) == [5, 5, 8, 3]
