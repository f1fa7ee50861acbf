import ./puzzle { Puzzle }

fn after(clicks: [Int]) -> List<(Int, Int)>? {
  var chalked = no_chalk
  for piece in clicks { chalked = try chalked.toggled(piece) }
  chalked.numbered()
}

expect after([]) == some([])
expect after([40, 0, 7]) == some([(1, 40), (2, 0), (3, 7)])
expect after([40, 0, 7, 9]) is none
expect after([40, 0, 7, 0]) == some([(1, 40), (3, 7)])
expect after([40, 0, 7, 40, 9]) == some([(1, 9), (2, 0), (3, 7)])
expect after([40, 0, 7, 7, 0, 7]) == some([(1, 40), (2, 7)])

test "chalk fits only different pieces of the heap, and not the drum" {
  heap = Puzzle(412, :rehearsal).heap
  drum = heap.find_where(piece => piece.kind is :drum) else panic("there's no drum")
  expect no_chalk.fits(heap) and Chalk { holders: [heap.size - 1, none, 0] }.fits(heap)
  expect not Chalk { holders: [5, none, each(-1, 5, drum, heap.size)] }.fits(heap)
}
