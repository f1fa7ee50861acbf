// The player's hunch: up to three of a heap's pieces, each with a number.
import json { Json }
import ./light { Light }
import ./pieces { Piece }

pub const most_chalked = 3

// For each number from 1, the piece that has it. A piece is known by its place in the heap.
pub data Chalk { holders: [Int?; most_chalked] }
pub Chalk is Json

pub const no_chalk = Chalk { holders: [none, none, none] }

pub fn Chalk.has(self, piece: Int) -> Bool { @holders.has(piece) }

// Each number that's in use, and its piece.
pub fn Chalk.numbered(self) -> List<(Int, Int)> {
  List.filled_by(most_chalked, i => i).filter_map(i => (i + 1, try @holders[i]))
}

// Chalks a piece, or rubs it out if it's chalked already. This is none if it would be a fourth.
pub fn Chalk.toggled(self, piece: Int) -> Chalk? {
  claim (result is none) == (not @has(piece) and not @holders.has(none))
  claim if result is some(after) {
    every i in 0..most_chalked {
      is_lowest_free = @holders[i] is none and not @holders[..i].has(none)
      after.holders[i]
        == if @holders[i] == piece {
          none
        } else if is_lowest_free and not @has(piece) {
          some(piece)
        } else {
          @holders[i]
        }
    }
  }

  var holders = @holders
  if @has(piece) {
    for edit holder in holders {
      if holder == piece { holder = none }
    }
  } else {
    holders[try @holders.find(none)] = piece
  }

  Chalk { holders }
}

pub fn takes_chalk(piece: Piece) -> Bool { piece.kind is not :drum }

// Whether each number is on a different piece of this heap, and none is on the drum.
pub fn Chalk.fits(self, heap: [Piece]) -> Bool {
  claim result == (every i in 0..most_chalked {
    if @holders[i] is some(piece) {
      0 <= piece < heap.size and heap[piece].kind != :drum and not @holders[..i].has(piece)
    }
  })

  for i, holder in @holders {
    piece = holder else continue
    if not takes_chalk(heap.get(piece) else return false) { return false }
    if @holders[..i].has(piece) { return false }
  }

  true
}

// Two of the chalk's numbers, with the lower one first.
pub type Pair = (Int, Int)

const every_pair: List<Pair> = [(1, 2), (1, 3), (2, 3)]

pub fn Chalk.lined_up(self, heap: [Piece], light: Light) -> List<Pair> {
  require @fits(heap)
  claim every a in 1..=most_chalked {
    every b in 1..=most_chalked {
      result.has((a, b))
        == (a < b
          and @holders[a - 1] is some(one)
          and @holders[b - 1] is some(other)
          and light.lines_up(heap[one], heap[other]))
    }
  }

  every_pair.filter(((a, b)) => {
    @holders[a - 1] is some(one)
      and @holders[b - 1] is some(other)
      and light.lines_up(heap[one], heap[other])
  })
}
