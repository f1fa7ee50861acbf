// The controls beside the stage.
import ./chart { Chart }
import ./game

pub view Panel() {
  <section class="panel" aria-label="The lamp">
    <h2>"Where does the lamp stand?"</h2>
    <Chart/>
    <p class="reading" role="status">
      if game.round.lamp is some(spot) {
        "The lamp is {spot.describe()}."
      } else {
        "Press on the chart to place the lamp."
      }
    </p>
  </section>
}
