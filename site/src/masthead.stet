// The bar along the top, with the points for each act.
import ./acts { Act }
import ./game

pub view Masthead() {
  <header>
    <h1>"Shadow of the Junk Pile"</h1>
    <ol class="acts" aria-label="Acts">
      for act in Act.all {
        <li aria-current={if act == game.round.puzzle.act and game.phase is not :bowing { "step" }}>
          <span>{act.title}</span>
          " "
          <b>
            if game.card.rounds.get(Int(act)) is some(round) { "{round.points()}" } else { "–" }
          </b>
        </li>
      }
    </ol>
    <p class="total">"Total " <b>{game.card.total()}</b></p>
  </header>
}
