// The words along the bottom of the stage: a hint while the lamp is unlit, and then the verdict.
import ./acts { Act }
import ./game
import ./round { Mark }
import ./scoring { Points, Tally }

fn hint(act: Act) -> Text {
  match act {
    :rehearsal => "Drag to turn the heap. Both red cans make the dancer's head, so from the right "
      + "spot one hides the other. You can't turn that far, so judge where they'd meet."
    :matinee => "Drag up and down until the red cans are level. Then see how fast they close as "
      + "you turn, and carry that on along the rail."
    :premiere => "There's no red paint now. Three big cans make the head, pipes make the limbs, "
      + "and boards make the costume."
    :gala => "The view is narrower. Many of the long, thin pipes point almost straight at the "
      + "right spot."
    :encore => "You get barely a glimpse. See which way the pieces gather, and trust your eye."
  }
}

table praise(points: Points) -> Str {
  100     => "As good as the sculptor's"
  85..=99 => "The very image"
  60..=84 => "A fine likeness"
  35..=59 => "A dancer, roughly"
  10..=34 => "Something is stirring"
  else    => "Just a pile of junk"
}

pub view Caption() {
  puzzle = game.round.puzzle

  <div class="caption" role="status">
    if game.phase is :studying {
      <p class="hint">{hint(puzzle.act)}</p>
    } else if game.is_lit and game.round.mark is some(mark) {
      <Verdict mark={mark} par={puzzle.par}/>
    }
  </div>
}

view Verdict(mark: Mark, par: Tally) {
  <div class="verdict">
    <p class="points">
      <b>{mark.points}</b>" "
      <small>
        if mark.points == 1 { "point" } else { "points" }
      </small>
    </p>
    <div>
      <h2>{praise(mark.points)}</h2>
      <p class="working">
        "Your shadow covered {mark.tally.covered.with_noun("cell", "cells")} of the dancer and spilled onto {mark.tally.spilled}, "
        if mark.tally.net() > 0 {
          "which leaves {mark.tally.net()}. "
        } else {
          "which leaves nothing. "
        }
        "The sculptor's leaves {par.net()}."
      </p>
    </div>
  </div>
}
