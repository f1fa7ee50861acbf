// The words along the bottom of the stage: a hint while the lamp is unlit, and then the verdict.
import ./acts { Act }
import ./chalk { Pair }
import ./game
import ./puzzle { Puzzle }
import ./rail { Spot }
import ./round { Mark }
import ./scoring { Points }

table lead(act: Act) -> Str {
  :rehearsal => "From one spot, this heap casts the poster's dancer"
  :matinee   => "Second act: mind the height"
  :premiere  => "Third act: no red paint"
  :gala      => "Fourth act: a narrower view"
  :encore    => "Last act: barely a glimpse"
}

fn hint(act: Act) -> Text {
  match act {
    :rehearsal => "Drag to turn it. From that spot, one red can hides the other. "
      + "You can't turn so far, so judge where they'd meet, and stand the lamp there."
    :matinee => "From the middle of the rail, drag up and down until the red cans are level: "
      + "that's the height. "
      + "If they never come level, the lamp stands higher or lower than the view goes. "
      + "Then see how fast they close as you turn, and carry that on."
    :premiere => "Three big cans make the head. Pipes make the limbs, and boards the costume. "
      + "Click or tap a piece to chalk it, and follow it as you turn."
    :gala => "Many of the long, thin pipes point almost straight at the winning spot."
    :encore => "See which way the pieces gather, and trust your eye."
  }
}

table praise(points: Points) -> Str {
  100     => "As good as the sculptor's"
  85..=99 => "The very image"
  60..=84 => "A fine likeness"
  35..=59 => "A dancer, roughly"
  10..=34 => "Something is stirring"
  else    => "Just a pile of junk"
}

fn where_it_stood(lamp: Spot, answer: Spot) -> Text {
  (right, up) = (lamp.along - answer.along, lamp.height - answer.height)
  along = "{right.abs()} cm {if right < 0 { "left" } else { "right" }} of"
  height = "{up.abs()} cm {if up < 0 { "below" } else { "above" }}"
  match (right, up) {
    (0, 0) => "Your lamp stood on the sculptor's spot."
    (0, _) => "Your lamp stood {height} the sculptor's."
    (_, 0) => "Your lamp stood {along} the sculptor's."
    else => "Your lamp stood {along} the sculptor's and {height} it."
  }
}

fn name_pairs(pairs: [Pair]) -> Text {
  names = pairs.map(((one, other)) => "{one} and {other}")
  match names {
    [] => "No pair of chalked pieces lines up."
    [only] => "Pieces {only} line up."
    [first, ..] => "Pieces {first} line up, as do {names[1..].join(", and ")}."
  }
}

pub view Caption() {
  shown = game.round.puzzle

  <div class="caption" role="status">
    if game.phase is :studying {
      <div class="hint"><h2>{lead(shown.act)}</h2><p>{hint(shown.act)}</p></div>
    } else if game.is_lit and game.round.mark is some(mark) {
      <Verdict mark={mark} shown={shown} chalk_count={game.round.chalk.numbered().size}/>
    }
  </div>
}

view Verdict(mark: Mark, shown: Puzzle, chalk_count: Int) {
  <div class="verdict">
    <p class="points">
      <b>{mark.points}</b>" "
      <small>
        if mark.points == 1 { "point" } else { "points" }
      </small>
    </p>
    <div>
      <h2>{praise(mark.points)}</h2>
      <p class="working">
        "Your shadow covered {mark.tally.covered.with_noun("cell", "cells")} of the dancer and spilled onto {mark.tally.spilled}, "
        if mark.tally.net() > 0 {
          "which leaves {mark.tally.net()}. "
        } else {
          "which leaves nothing. "
        }
        "The sculptor's leaves {shown.par.net()}."
      </p>
      <p class="findings">
        {where_it_stood(mark.spot, shown.answer)}
        if chalk_count >= 2 { " {name_pairs(mark.pairs)}" }
      </p>
    </div>
  </div>
}
