// The controls beside the stage.
import ./chalk { no_chalk }
import ./chalking
import ./chart { Chart }
import ./flow
import ./game
import ./scene { Phase }
import ./scoring
import ./standings

table heading(phase: Phase) -> Str {
  :studying                 => "Where does the lamp stand?"
  :pulling_back or :showing => "Here's your shadow"
  :gathering                => "And here's the sculptor's"
  :exploring or :bowing     => "Now try the lamp anywhere"
}

pub view Panel() {
  <section class="panel" aria-label="The lamp">
    <h2>{heading(game.phase)}</h2>
    <Chart/>
    <Readings/>
    <div class="actions" id="lamp-actions"><Actions/></div>
  </section>
}

view Readings() {
  <div class="readings" aria-live={if game.phase is :studying { "polite" } else { "off" }}>
    if game.round.lamp is some(spot) {
      <p class="reading">"The lamp is {spot.describe()}."</p>
      if game.phase is :studying { <p>"The dashed line shows its aim."</p> }
    } else {
      <p class="reading">"Press on the chart to place the lamp."</p>
      <p>"The winning spot is outside your view."</p>
    }

    if game.shadow is some(shadow) {
      tally = scoring.compare(game.round.puzzle.poster, shadow)
      <ul class="tally">
        <li class="covered">"{tally.covered} covered"</li>
        <li class="missed">"{tally.missed} missed"</li>
        <li class="spilled">"{tally.spilled} spilled"</li>
        <li class="worth">"worth {scoring.points(tally, game.round.puzzle.par)}"</li>
      </ul>
    }
  </div>
}

view Actions() {
  if game.round.mark is some(mark) {
    <button
      disabled={game.is_revealing}
      data-tip="Send the lamp to your spot"
      on.click={game.send_lamp_to(mark.spot)}
    >
      "Yours"
    </button>
    <button
      disabled={game.is_revealing}
      data-tip="Send the lamp to the sculptor's spot"
      on.click={game.send_lamp_to(game.round.puzzle.answer)}
    >
      "Sculptor's"
    </button>
    <button
      class="primary"
      disabled={game.is_revealing}
      autofocus={not game.is_revealing}
      on.click={flow.go_on()}
    >
      if game.round.puzzle.act is :encore or standings.card.next_act() is none {
        "Curtain call"
      } else {
        "Next heap"
      }
    </button>
  } else {
    <button
      disabled={game.round.chalk == no_chalk}
      data-tip="Rub out all the chalk"
      on.click={chalking.rub_out()}
    >
      "Rub out"
    </button>
    <button class="primary" disabled={game.round.lamp is none} on.click={flow.switch_on()}>
      "Switch on the lamp"
    </button>
  }
}
