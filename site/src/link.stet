// A link to one heap of a show, with its lamp lit at some spot.
import ./acts { Act }
import ./puzzle { ShowNumber }
import ./rail { Along, Height, Spot }
import ./round { Round }
import ./scorecard { Scorecard }

pub data Link { show: ShowNumber, act: Act, spot: Spot, is_through_lamp: Bool }

pub fn Link.query(self) -> Text {
  word = if @is_through_lamp { "lamp" } else { "studio" }
  "?show={@show}&heap={Int(@act) + 1}&along={@spot.along}&height={@spot.height}&view={word}"
}

// `part` looks up a name in the address. This is none unless all four could have been copied.
pub fn Link.read(show: ShowNumber, part: fn(Str) -> Text?) -> Link? {
  heap = try plain_number(try part("heap"))
  act = try Act.all.first_where(it => Int(it) + 1 == heap)
  along = try Along.of(try plain_number(try part("along")))
  height = try Height.of(try plain_number(try part("height")))
  is_through_lamp = match try part("view") {
    "lamp" => true
    "studio" => false
    else => return none
  }

  Link { show, act, spot: Spot { along, height }, is_through_lamp }
}

// A copied number has no plus sign and no leading zero.
fn plain_number(text: Str) -> Int? {
  number = try text.to_int()
  if text == "{number}" { some(number) } else { none }
}

// The card's round for the linked heap, with the lamp moved. This is none if the heap is untried.
pub fn Link.round_on(self, card: Scorecard) -> Round? {
  claim (result is not none) == (card.show == @show and Int(@act) < card.rounds.size)

  // The mark and the chalk are the try's, wherever the link stands the lamp.
  claim if result is some(round) {
    card.rounds.get(Int(@act)) is some(tried)
      and identical(round.puzzle, tried.puzzle)
      and round.mark == tried.mark
      and round.chalk == tried.chalk
      and round.lamp == @spot
  }

  // No link gives away a heap that's still to be tried, or passes one heap off as another.
  claim if result is some(round) {
    round.mark is not none and round.puzzle.show == @show and round.puzzle.act == @act
  }

  if card.show != @show { return none }
  var round = try card.rounds.get(Int(@act))
  round.place_lamp(@spot)
  round
}
