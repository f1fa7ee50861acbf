// The rounds of one show that have been marked so far.
import ./acts { Act }
import ./puzzle { Puzzle, ShowNumber }
import ./rail { Spot }
import ./round { Round }
import ./scoring { full_marks }

pub const act_count = 5
pub const most_points = act_count * full_marks

pub type Scorecard { pub readonly show: ShowNumber, pub readonly rounds: List<Round> }
  // Each act counts once, in order, and only after its lamp was switched on.
  claim @rounds.size <= act_count
  claim every i in 0..@rounds.size {
    Int(@rounds[i].puzzle.act) == i and @rounds[i].mark is not none
  }
  // A total is shared with a link to its show, so it has to come from that show's heaps.
  claim every round in @rounds { round.puzzle.show == @show }

pub fn Scorecard.new(show: ShowNumber) -> Scorecard {
  claim result.show == show and result.rounds.is_empty()

  Scorecard { show, rounds: [] }
}

// The card of a player who switched the lamp on at each of these spots in turn.
pub fn Scorecard.replay(show: ShowNumber, spots: [Spot]) -> Scorecard {
  require spots.size <= act_count
  claim result.show == show and result.rounds.size == spots.size
  claim every i in 0..spots.size { result.rounds[i].mark?.spot == spots[i] }

  var card = Scorecard(show)
  for i, spot in spots {
    var round = Round(Puzzle(show, Act.all[i]))
    round.place_lamp(spot)
    _ = round.switch_on()
    card.record(round)
  }

  card
}

// Where each act's lamp was switched on.
pub fn Scorecard.spots(self) -> List<Spot> {
  claim result.size == @rounds.size
  claim every i in 0..@rounds.size { @rounds[i].mark?.spot == result[i] }

  @rounds.map(round => round.mark?.spot else panic("a card has only marked rounds"))
}

// This is none once the show is over.
pub fn Scorecard.next_act(self) -> Act? { Act.all.get(@rounds.size) }

// Ignores a round that's unlit, or isn't the next act of this show.
pub fn Scorecard.record(edit self, round: Round) {
  spec is_next = round.puzzle.show == old @show and Int(round.puzzle.act) == old @rounds.size
  spec counts = is_next and round.mark is not none
  claim @total() == old @total() + (if counts { round.points() } else { 0 })
  claim identical(@rounds, if counts { old @rounds + [round] } else { old @rounds })
  claim @show == old @show

  if round.mark is none or round.puzzle.show != @show { return }
  if @next_act() == round.puzzle.act { @rounds.push(round) }
}

pub fn Scorecard.total(self) -> Int {
  claim 0 <= result <= most_points

  @rounds.sum(round => Int(round.points()))
}
