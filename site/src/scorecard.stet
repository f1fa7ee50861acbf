// The rounds of one show that have been marked so far.
import ./acts { Act }
import ./chalk { Chalk, no_chalk }
import ./puzzle { Puzzle, ShowNumber }
import ./rail { Spot }
import ./round { Round }
import ./scoring { full_marks }

pub const act_count = 5
pub const most_points = act_count * full_marks

// Where the lamp was switched on, and what was chalked then.
pub data Try { spot: Spot, chalk: Chalk = no_chalk }

// There's one for each of a show's acts so far.
pub type Tries = List<Try> where it.size <= act_count

// Chalk that doesn't fit the heap can only have been saved by hand. Its try stands without it.
spec fn is_marked_by(round: Round, tried: Try) -> Bool {
  round.mark?.spot == tried.spot
    and round.chalk == (if tried.chalk.fits(round.puzzle.heap) { tried.chalk } else { no_chalk })
}

// Every try that the browser remembers stands. A tab's own count only for the acts after those.
pub fn first_tries(remembered: Tries, own: Tries) -> Tries {
  claim result.size == max(remembered.size, own.size) and result.starts_with(remembered)
  claim every i in remembered.size..own.size { result[i] == own[i] }

  remembered + own[min(remembered.size, own.size)..]
}

pub type Scorecard { pub readonly show: ShowNumber, pub readonly rounds: List<Round> }
  // Each act counts once, in order, and only after its lamp was switched on.
  claim @rounds.size <= act_count
  claim every i in 0..@rounds.size {
    Int(@rounds[i].puzzle.act) == i and @rounds[i].mark is not none
  }
  // A total is shared with a link to its show, so it has to come from that show's heaps.
  claim every round in @rounds { round.puzzle.show == @show }

pub fn Scorecard.new(show: ShowNumber) -> Scorecard {
  claim result.show == show and result.rounds.is_empty()

  Scorecard { show, rounds: [] }
}

// The card of a player who made each of these tries in turn.
pub fn Scorecard.replay(show: ShowNumber, tries: [Try]) -> Scorecard {
  require tries.size <= act_count
  claim result.show == show and result.rounds.size == tries.size
  claim every i in 0..tries.size { is_marked_by(result.rounds[i], tries[i]) }

  var card = Scorecard(show)
  for i, tried in tries {
    var round = Round(Puzzle(show, Act.all[i]))
    round.set_chalk(tried.chalk)
    round.place_lamp(tried.spot)
    _ = round.switch_on()
    card.record(round)
  }

  card
}

pub fn Scorecard.tries(self) -> Tries {
  claim result.size == @rounds.size
  claim every i in 0..@rounds.size {
    @rounds[i].mark?.spot == result[i].spot and @rounds[i].chalk == result[i].chalk
  }

  @rounds.map(round => Try {
    spot: round.mark?.spot else panic("a card has only marked rounds"),
    chalk: round.chalk,
  })
}

// Merges in the tries that the browser remembers, which another tab may have made. Returns the acts
// at which one of those has overruled the card's own.
pub fn Scorecard.merge(edit self, remembered: Tries) -> List<Act> {
  claim @show == old @show and @rounds.size == max(remembered.size, old @rounds.size)
  claim every i in 0..remembered.size { is_marked_by(@rounds[i], remembered[i]) }
  claim every i in remembered.size..old @rounds.size { is_marked_by(@rounds[i], (old @tries())[i]) }
  claim every act: Act {
    result.has(act)
      == (Int(act) < old @rounds.size
        and not is_same_try((old @rounds)[Int(act)], @rounds[Int(act)]))
  }

  // No act's points change unless it's named.
  claim every i in 0..old @rounds.size {
    @rounds[i].points() == (old @rounds)[i].points() or result.has(Act.all[i])
  }

  standing = first_tries(remembered, @tries())
  if standing == @tries() { return [] }
  own = replace(edit self, Scorecard.replay(@show, standing)).rounds
  Act.all.filter(act => Int(act) < own.size and not is_same_try(own[Int(act)], @rounds[Int(act)]))
}

fn is_same_try(one: Round, other: Round) -> Bool {
  one.mark == other.mark and one.chalk == other.chalk
}

// This is none once the show is over.
pub fn Scorecard.next_act(self) -> Act? { Act.all.get(@rounds.size) }

// Ignores a round that's unlit, or isn't the next act of this show.
pub fn Scorecard.record(edit self, round: Round) {
  spec is_next = round.puzzle.show == old @show and Int(round.puzzle.act) == old @rounds.size
  spec counts = is_next and round.mark is not none
  claim @total() == old @total() + (if counts { round.points() } else { 0 })
  claim identical(@rounds, if counts { old @rounds + [round] } else { old @rounds })
  claim @show == old @show

  if round.mark is none or round.puzzle.show != @show { return }
  if @next_act() == round.puzzle.act { @rounds.push(round) }
}

pub fn Scorecard.total(self) -> Int {
  claim 0 <= result <= most_points

  @rounds.sum(round => Int(round.points()))
}
