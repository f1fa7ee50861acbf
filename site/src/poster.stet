import browser
import ./game
import ./paint/bill
import ./paint/sheet { Sheet }

pub view Poster() {
  task paint {
    restart on sheet.resizes

    await next_draw()
    canvas = Sheet.open("poster") else return
    bill.paint_dancer(canvas, game.round.puzzle.dancer)
  }

  <figure class="poster">
    <canvas
      id="poster"
      role="img"
      aria-label="The dancer on the poster"
      on.mount={sheet.watch_size(element)}
    ></canvas>
    <figcaption>{game.round.puzzle.dancer.name}</figcaption>
  </figure>
}
