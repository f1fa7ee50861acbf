// The controls beside the stage.
import ./chart { Chart }
import ./game

pub view Panel() {
  <section class="panel" aria-label="The lamp">
    <h2>"Where does the lamp stand?"</h2>
    <Chart/>
    <p class="reading" role="status">
      if game.round.lamp is some(spot) {
        "The lamp is {spot.describe()}."
      } else {
        "Press on the chart to place the lamp."
      }
    </p>
    <div class="actions">
      if game.is_revealing {
        <button class="ghost" on.click={game.skip_reveal()}>"Skip"</button>
      }
      <button
        class="primary"
        disabled={game.round.lamp is none or game.phase is not :studying}
        on.click={game.switch_on()}
      >
        "Switch on the lamp"
      </button>
    </div>
  </section>
}
