import ./cells
import ./puzzle { Puzzle }
import ./ray_model { blocks, lamp_at, wall_point }

fn after(clicks: [Int]) -> List<(Int, Int)>? {
  var chalked = no_chalk
  for piece in clicks { chalked = try chalked.toggled(piece) }
  chalked.numbered()
}

expect after([]) == some([])
expect after([40, 0, 7]) == some([(1, 40), (2, 0), (3, 7)])
expect after([40, 0, 7, 9]) is none
expect after([40, 0, 7, 0]) == some([(1, 40), (3, 7)])
expect after([40, 0, 7, 40, 9]) == some([(1, 9), (2, 0), (3, 7)])
expect after([40, 0, 7, 7, 0, 7]) == some([(1, 40), (2, 7)])

test "chalk fits only different pieces of the heap, and not the drum" {
  heap = Puzzle(412, :rehearsal).heap
  drum = heap.find_where(piece => piece.kind is :drum) else panic("there's no drum")
  expect no_chalk.fits(heap) and Chalk { holders: [heap.size - 1, none, 0] }.fits(heap)
  expect not Chalk { holders: [5, none, each(-1, 5, drum, heap.size)] }.fits(heap)
}

test "a pair lines up just when a ray from the sculptor's spot to some cell meets both pieces" {
  shown = Puzzle(each(7, 412), :premiere)
  (heap, answer) = (shown.heap, shown.answer)
  ends = List.filled_by(cells.cell_count, cell => wall_point(answer, cells.center_of(cell)))

  // Neighbors in a heap often overlap. The mound's pieces do too, but mostly off the grid.
  sample = List.filled_by(10, i => i) + List.filled_by(10, i => heap.size - 1 - i)
  shaded = sample.map(piece => ends.filter(end => blocks(heap[piece], lamp_at(answer), end)))
  var pair_count = 0
  for i, one in sample {
    for j, other in sample[..i] {
      shares_a_cell = shaded[i].any(end => shaded[j].has(end))
      pairs = Chalk { holders: [one, none, other] }.lined_up(heap, Light.at(answer))
      expect pairs == (if shares_a_cell { [(1, 3)] } else { [] })
      pair_count += pairs.size
    }
  }

  expect pair_count >= 5
}
